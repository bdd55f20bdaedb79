.verdict {
  display: grid;
  grid-template-columns: minmax(90px, 1fr) 3fr;
  gap: 0.7rem 1rem;
  padding: 1rem;
  border-radius: 12px;
  background: var(--paper);
  color: var(--ink);
  animation: appear 0.7s;
}

figure, p, h2 { margin: 0; }
figcaption { margin-top: 0.2rem; color: var(--faded-ink); font: italic 0.85rem var(--font-heading); text-align: center; }
h2 { font-size: 1.7rem; outline: none; }
.outcome { color: #7d5a00; font-size: 0.9rem; font-weight: 700; }
.identified .outcome { color: #2c6a2f; }
.mistaken .outcome { color: var(--red-ink); }
.lore { margin-bottom: 0.4rem; font: italic 1rem/1.3 var(--font-heading); }
.damage, .reminder { color: var(--faded-ink); font-size: 0.85rem; }
.lesson { color: var(--red-ink); font: italic 1rem/1.3 var(--font-heading); }
footer { display: grid; grid-column: 1 / -1; gap: 0.6rem; }

dl { display: grid; grid-template-columns: 1fr 1fr; gap: 0.75rem; margin: 0; padding-top: 0.5rem; border-top: 1px solid #d6caab; font-size: 0.8rem; }
dl > div { display: block; }
dt { color: var(--ink); font-weight: 700; }
dd { display: flex; flex-wrap: wrap; gap: 3px; margin: 0.2rem 0 0; }
.step { padding: 0 0.4rem; border-radius: 4px; background: #e3d8bc; font-size: 0.75rem; }

/* The button stays in view even if a notice or a short window pushes the verdict down. */
@media (min-width: 1001px) and (min-height: 600px) {
  button { position: sticky; bottom: 0.5rem; }
}
