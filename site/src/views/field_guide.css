.guide {
  container-type: inline-size;
  align-self: stretch;
  padding: 0.8rem 1.1rem 1.1rem;
  border-radius: 12px;
  background: var(--paper);
  color: var(--ink);
}

header { display: flex; flex-wrap: wrap; align-items: baseline; gap: 0 0.9rem; margin-bottom: 0.7rem; border-bottom: 3px double #c4b694; }
h2 { margin: 0; font-size: 1.4rem; line-height: 1.7; }
.tally { margin: 0 auto 0 0; color: var(--faded-ink); }
.tally strong { color: var(--red-ink); font: 700 1.4rem var(--font-heading); }
header :global([role="tablist"]) { margin: 0; border: 0; box-shadow: none; }
.guide :global([role="tabpanel"]) { margin: 0; padding: 0; }

h3 { display: flex; align-items: center; gap: 0.4em; margin: 1rem 0 0.4rem; padding-top: 0.5rem; border-top: 1px solid #d6caab; font-size: 1rem; }
h3 small { margin-left: auto; color: var(--red-ink); font: italic 0.95rem var(--font-heading); }

/* A row has --across entries, or fewer if they'd be narrower than --least, which their words need. */
ul {
  --column: max(var(--least), 100% / var(--across) - var(--gutter));
  display: grid;
  grid-template-columns: repeat(auto-fill, minmax(min(var(--column), 100%), 1fr));
  gap: var(--gutter);
  margin: 0;
  padding: 0;
  list-style: none;
}

li { margin: 0; }
.thumbnail { --across: 8; --least: 4.2rem; --gutter: 0.5rem; }
.medium { --across: 5; --least: 7rem; --gutter: 0.75rem; }
.large { --across: 3; --least: 7.5rem; --gutter: 1rem; }
.crossed-off { --across: 10; --least: 3.4rem; --gutter: 0.4rem; }

.entry { position: relative; display: grid; grid-template-columns: minmax(0, 1fr); gap: 0.2rem; width: 100%; padding: 0; background: none; color: inherit; white-space: normal; cursor: pointer; }
.entry:hover .title { color: var(--red-ink); }
.picture { border-radius: 6px; transition: box-shadow 0.15s, opacity 0.7s; }
.entry:hover .picture { box-shadow: 0 0 0 3px var(--red-ink); }
.title { font: 0.85rem/1.15 var(--font-heading); text-align: center; }
.medium .title { font-size: 0.92rem; font-weight: 700; text-align: start; }
.large .title { font-size: 1.15rem; font-weight: 700; text-align: start; }

.traits { display: grid; font-size: 0.8rem; }
.large .traits { font-size: 0.9rem; }
.trait { display: flex; flex-wrap: wrap; align-items: center; margin: 0 -3px; padding: 0 3px; border-radius: 4px; line-height: 1.45; text-align: start; }
.trait small { min-width: 3.5em; color: var(--faded-ink); font-size: 0.88em; }
.considered { background: var(--gold); }
.spoiled { opacity: 0.65; }
.spoiled small { text-decoration: line-through; }

.ruled-out .picture, .ruled-out .traits { opacity: 0.35; }
.crossed-off .title { color: var(--faded-ink); font-size: 0.72rem; }
.cross { position: absolute; top: 0; left: 0; width: 100%; height: auto; }
.cross path { fill: none; stroke: var(--red-ink); stroke-width: 4; stroke-linecap: round; stroke-dasharray: 110; }
.possible .cross path { animation: cross-off 0.4s backwards; }

/* Two rows of large entries have to fit in the window with their traits. */
.large:has(> :nth-child(4)) :is(.cross, :global(.plate)) { max-height: max(7rem, (100svh - 27rem) / 2); }

@keyframes cross-off { from { stroke-dashoffset: 110; } }

@container (max-width: 560px) {
  .thumbnail { --across: 4; }
  .medium { --across: 3; --least: 6.3rem; --gutter: 0.4rem; row-gap: 0.75rem; }
  .medium .traits { font-size: 0.72rem; }
  .large { --across: 2; --gutter: 0.6rem; row-gap: 1rem; }
  .crossed-off { --across: 5; }
}
