.plate {
  display: block;
  width: 100%;
  height: auto;
  border-radius: 6px;
  background: radial-gradient(circle at 50% 60%, #22342f, #101a19 75%);
}

.turf { fill: #35502f; }
.cup { fill: #e9dfc6; stroke: #8d7f60; stroke-linejoin: round; }
.flesh, .tip { stroke: var(--deep); stroke-width: 0.9; stroke-linejoin: round; }
.tip { fill: var(--pale); }
.sheen { fill: #fff; fill-opacity: 0.16; }
.inner .sheen { fill-opacity: 0.34; }
.speckles { stroke: var(--glow); stroke-linecap: round; }
.is-ivory .speckles, .is-bleached .speckles { stroke: #19c9a0; }

/* A gradient stops working if its svg isn't displayed, so this one is only shrunk. */
.pigments { position: absolute; width: 0; height: 0; }
.pale { stop-color: color-mix(in srgb, var(--pale) 45%, var(--rich)); }
.rich { stop-color: var(--rich); }
