.labeled { display: inline-flex; align-items: center; gap: 0.3em; white-space: nowrap; }
svg { flex: none; width: 1.2em; height: 1.2em; }
.symbol { fill: currentColor; stroke-linecap: round; stroke-linejoin: round; }
.swatch { fill: var(--rich); stroke: var(--deep); stroke-width: 1.2; }
.line { fill: none; stroke: currentColor; stroke-width: 2; }
.darkness { fill: #0b1211; stroke: #6f837c; }
.shine { fill: none; stroke: var(--glow); stroke-width: 3.4; }
