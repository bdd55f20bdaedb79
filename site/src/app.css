.page { max-width: 1560px; min-height: 100dvh; margin: 0 auto; padding: 0 1.25rem 1.25rem; background: none; color: var(--paper); }
header { display: flex; flex-wrap: wrap; align-items: center; gap: 0.3rem 0.5rem; padding: 0.7rem 0; }
h1 { margin: 0 auto 0 0; font-size: 1.8rem; font-weight: 400; }
h1 em { color: var(--gold); }

main { display: grid; grid-template-columns: minmax(510px, 5fr) minmax(0, 7fr); align-items: start; gap: 1.25rem; }
.outdoors { display: grid; gap: 0.6rem; }
.story { min-height: 2.7em; margin: 0; font: italic 1.05rem/1.35 var(--font-heading); }
.suspense { display: flex; align-items: start; justify-content: space-between; gap: 1rem; }

@media (min-width: 1001px) and (min-height: 780px) {
  .outdoors { position: sticky; top: 0.75rem; }
}

@media (max-width: 1000px) {
  .page { max-width: 720px; padding-inline: 0.75rem; }
  main { grid-template-columns: minmax(0, 1fr); }
}
