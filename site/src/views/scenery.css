.backdrop { --zenith: #39616a; --haze: #93a17f; --horizon: #efc27e; --fence: #6f8263; --hedge: #37573f; --fern: #213f2e; --moss: #466637; --grass: #6b8d49; }
.in-sun { --zenith: #7fb6d0; --haze: #e6e2b4; --horizon: #fdeebc; --fence: #d3c8a2; --hedge: #9d9c62; --fern: #7e7a42; --moss: #bba968; --grass: #e6d9a0; }
.in-frost { --zenith: #3d5478; --haze: #93a9c4; --horizon: #e9d5d8; --fence: #8497a8; --hedge: #5b7a82; --fern: #d3e5ec; --moss: #a9c2c8; --grass: #f4fbff; }
.in-wind { --zenith: #3c4658; --haze: #7b8791; --horizon: #b9b6a4; --fence: #66736a; }
.in-hail { --zenith: #272f3d; --haze: #55686f; --horizon: #a9b8a4; --fence: #5a6a62; --moss: #3a5636; }

.zenith { stop-color: var(--zenith); }
.haze { stop-color: var(--haze); }
.horizon { stop-color: var(--horizon); }
.night-sky { fill: #e9edd8; opacity: 0; transition: opacity 1.2s; }
.fence { fill: var(--fence); }
.hedge { fill: var(--hedge); }
.fern { fill: var(--fern); }
.moss { fill: var(--moss); }
.grass { fill: none; stroke: var(--grass); stroke-width: 1.5; stroke-linejoin: round; }
.shadow { fill: #000; opacity: 0.3; }
.fence, .hedge, .fern, .moss, .grass { transition: fill 1.2s, stroke 1.2s; }

.night .night-sky { opacity: 1; }
.night .fence { fill: #17242f; }
.night .hedge { fill: #122222; }
.night .fern { fill: #1f3b34; }
.night .moss { fill: #213826; }
.night .grass { stroke: #35553a; }
.night:is(.in-sun, .in-frost) :is(.fern, .moss) { fill: color-mix(in srgb, var(--moss) 32%, #0d1626); }
.night:is(.in-sun, .in-frost) .grass { stroke: color-mix(in srgb, var(--grass) 55%, #0d1626); }

.sun { fill: #fffbe0; opacity: 0.3; }
.sun:first-of-type { opacity: 1; }
.flake { fill: #f4fbff; opacity: 0.7; }
.hailstone { fill: #f1f8fb; stroke: #8fb0bf; stroke-width: 1; }
.air { fill: none; stroke: #f4fbff; stroke-width: 2; stroke-linecap: round; opacity: 0.4; }
.blown-leaf { fill: #b9803a; }
.gust { animation: blow 2.6s linear infinite; }
.in-wind .grass { transform: skewX(-35deg); transform-box: fill-box; transform-origin: bottom; }

@keyframes blow {
  from { opacity: 0; transform: translateX(-70px); }
  30%, 70% { opacity: 1; }
  to { opacity: 0; transform: translateX(70px); }
}

.leavings { animation: appear 0.8s; }
.slug { fill: #c98d45; }
.feelers { stroke: #c98d45; stroke-width: 2.4; stroke-linecap: round; }
