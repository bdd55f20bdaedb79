.page { max-width: 1560px; min-height: 100dvh; margin: 0 auto; padding: 0 1.25rem 1.25rem; background: none; color: var(--paper); }

/* This is taller than the game, so that a reload can scroll back to where the player was. */
.loading { height: 500rem; }

main { display: grid; grid-template-columns: minmax(510px, 5fr) minmax(0, 7fr); align-items: start; gap: 1.25rem; }
.outdoors { display: grid; gap: 0.6rem; }
.story { min-height: 2.7em; margin: 0; font: italic 1.05rem/1.35 var(--font-heading); }
.notice { margin: 0 0 0.7rem; padding: 0.5rem 0.8rem; border: 1px solid var(--gold); border-radius: 6px; color: var(--gold); }
.suspense { display: flex; align-items: start; justify-content: space-between; gap: 1rem; }

/* The tests stay at hand while the guide is scrolled, if there is room for them. */
@media (min-width: 1001px) and (min-height: 780px) {
  .outdoors:has(> .story) { position: sticky; top: 0.75rem; }
}

/* The garden gives up as much height as the verdict needs, down to where its scenery runs out. */
@media (min-width: 1001px) and (min-height: 600px) {
  .outdoors:has(> :global(.verdict)) { container-type: inline-size; display: flex; flex-direction: column; max-height: calc(100svh - 4.25rem); }
  .outdoors:has(> :global(.verdict)) > :global(.garden) { min-height: calc(100cqw * 320 / 680); }
}

@media (max-width: 1000px) {
  .page { max-width: 720px; padding-inline: 0.75rem; }
  main { grid-template-columns: minmax(0, 1fr); }
}

@media (max-width: 520px) {
  .story { min-height: 4.05em; }
}
