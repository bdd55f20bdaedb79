.egg { animation: breathe 3.2s ease-in-out infinite alternate; }

/* The skin is the same for every species in one weather, and isn't one of the natural colors. */
.skin { fill: var(--skin); stroke: #6e5f45; stroke-opacity: 0.55; stroke-linejoin: round; transition: fill 0.7s; }
.dyed .skin { fill: color-mix(in srgb, var(--rich) 55%, var(--skin)); }
.at-stake .skin { fill: #8f8068; stroke: #fff; stroke-opacity: 1; stroke-width: 2; stroke-dasharray: 5 4; transition-duration: 0.2s; }
.thin_slice .skin { fill: var(--rich); stroke: var(--deep); stroke-opacity: 1; stroke-width: 3; }
.deep_slice .skin { fill: #33301f; stroke: #a39c6b; stroke-width: 2; }
.stain .skin { fill: var(--deep); }
.warm .skin { fill: #6d4122; }
.short_wait .skin, .long_wait .skin { fill: #6b6650; }

.scar { color: #d9d3a4; }
.blister { stroke: #2c170a; stroke-width: 2.5; stroke-linecap: round; }
.bite { stroke: #232116; stroke-width: 10; stroke-linecap: round; }
.speck { fill: #eafff6; stroke: #2fe6b4; stroke-width: 3; stroke-opacity: 0.8; }
.bud { fill: #dccfb6; stroke: #6e5f45; stroke-width: 0.8; }
.scar, .speck, .bud, .halo { animation: appear 1.2s; }

.cracks { fill: none; stroke: #8d8672; stroke-width: 1.3; stroke-linejoin: round; }
.rime { fill: #f4fbff; fill-opacity: 0.85; stroke: #a9d3ea; stroke-linejoin: round; }
.dust { fill: none; stroke: #6e5f45; stroke-opacity: 0.45; stroke-width: 3; stroke-linecap: round; stroke-dasharray: 14 5 2 5; }
.stuck-leaf { fill: #9a6a2e; stroke: #5c3d16; }
.dent { fill: #2b2418; fill-opacity: 0.25; }
.dent-shade { fill: #2b2418; fill-opacity: 0.5; }
.dent-lip { fill: none; stroke: #fff; stroke-opacity: 0.6; stroke-width: 1.3; stroke-linecap: round; }
.windblown { transform: skewX(-7deg); animation: buffet 1.3s ease-in-out infinite alternate; }

@keyframes breathe { to { transform: scale(1.025, 0.98); } }
@keyframes buffet { to { transform: skewX(-3deg); } }
