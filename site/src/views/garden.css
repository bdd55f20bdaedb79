.garden {
  display: block;
  width: 100%;
  height: auto;
  margin-inline: auto;
  border-radius: 12px;
  box-shadow: 0 0 0 1px #2f423b;

  /* It closes in to 400 by 320, and then has to fit in the window with the top of the verdict. */
  max-width: calc((100svh - 6.5rem) * 400 / 320);

  /* The hatching scrolls it to the top, but a tall window has room to keep the masthead too. */
  scroll-margin-top: max(0px, 100svh - 42rem);
}

.lens { color: var(--ink); animation: appear 0.8s; }
.handle { stroke: #8c4f2a; stroke-width: 11; stroke-linecap: round; }
.glass { fill: var(--paper); stroke: #c79d45; stroke-width: 5; }
text { fill: currentColor; font: italic 16px var(--font-heading); text-anchor: middle; }
