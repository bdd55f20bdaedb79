.night-sky { fill: #e9edd8; opacity: 0; transition: opacity 1.2s; }
.fence { fill: #6f8263; }
.hedge { fill: #37573f; }
.fern { fill: #213f2e; }
.moss { fill: #466637; }
.grass { fill: none; stroke: #6b8d49; stroke-width: 1.5; stroke-linejoin: round; }
.shadow { fill: #000; opacity: 0.3; }
.fence, .hedge, .fern, .moss, .grass { transition: fill 1.2s, stroke 1.2s; }

.night .night-sky { opacity: 1; }
.night .fence { fill: #17242f; }
.night .hedge { fill: #122222; }
.night .fern { fill: #1f3b34; }
.night .moss { fill: #213826; }
.night .grass { stroke: #35553a; }

.leavings { animation: appear 0.8s; }
.slug { fill: #c98d45; }
.feelers { stroke: #c98d45; stroke-width: 2.4; stroke-linecap: round; }
