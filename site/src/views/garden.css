.garden { display: block; width: 100%; height: auto; border-radius: 12px; box-shadow: 0 0 0 1px #2f423b; }

.lens { color: var(--ink); animation: appear 0.8s; }
.handle { stroke: #8c4f2a; stroke-width: 11; stroke-linecap: round; }
.glass { fill: var(--paper); stroke: #c79d45; stroke-width: 5; }
text { fill: currentColor; font: italic 16px var(--font-heading); text-anchor: middle; }
