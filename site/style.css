@import "stet/look";

@palette { color: #b5482a; gray: warm }

:root {
  --font-heading: "Iowan Old Style", "Palatino Linotype", Palatino, Georgia, "Liberation Serif", serif;
  --night: #111c1a;
  --paper: #f3ecda;
  --ink: #2c261c;
  --faded-ink: #675c48;
  --red-ink: #a8351c;
  --glow: #b8ffe0;
  --gold: #f0c96a;
  --mist: #b4c2ba;
  --alarm: #ffab8f;
}

html, body { margin: 0; padding: 0; background: var(--night); }

h1, h2, h3 { font-family: var(--font-heading); }

/* A button for the dark part of the page. */
button.quiet { flex: none; border: 1px solid #42594f; background: none; color: var(--paper); box-shadow: none; }
button.quiet:hover { border-color: var(--gold); }

/* A dialog looks like a leaf of the guide. */
dialog.leaf { width: min(46rem, 100vw - 1.5rem); max-width: none; background: var(--paper); color: var(--ink); }
dialog.leaf::backdrop { background: #060b0ab8; }

@keyframes appear { from { opacity: 0; } }

@media (prefers-reduced-motion: reduce) {
  * { animation: none !important; transition: none !important; }
}

/* The four natural colors and the three dyes, and what the sun leaves, which is grayer than ivory. */
.is-scarlet { --pale: #ffa183; --rich: #e8382b; --deep: #6e1414; }
.is-amber { --pale: #ffdf8e; --rich: #f2a11c; --deep: #7a4508; }
.is-ivory { --pale: #fffdf4; --rich: #e9e0c8; --deep: #7c7259; }
.is-pink { --pale: #ffd3e4; --rich: #f57fb0; --deep: #86305a; }
.is-blue { --pale: #b3dcff; --rich: #3b8bf0; --deep: #16337a; }
.is-green { --pale: #cdf5a8; --rich: #45b95a; --deep: #14532a; }
.is-violet { --pale: #dfc4ff; --rich: #9a5cf0; --deep: #42207e; }
.is-bleached { --pale: #f1f3f4; --rich: #b4bbc0; --deep: #596168; }

/* Each weather's own color, and what it does to an egg's skin. */
.in-fair { --weather: #bfdca4; --skin: #cfc0a5; }
.in-sun { --weather: #ffd75e; --skin: #fbfaf5; }
.in-frost { --weather: #b5e0f7; --skin: #b9c9d2; }
.in-wind { --weather: #d3c8ee; --skin: #bfae94; }
.in-hail { --weather: #8fdccb; --skin: #c4bfae; }
