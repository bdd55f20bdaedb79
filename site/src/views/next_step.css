.next-step { display: flex; flex-wrap: wrap; align-items: center; gap: 0.4rem 0.75rem; min-height: 2.6rem; }
p { flex: 1 1 12rem; margin: 0; color: var(--mist); font-size: 0.85rem; line-height: 1.4; }
.commit { border-color: var(--gold); background: var(--gold); color: var(--night); font-weight: 700; animation: appear 0.8s; }
.notable { color: var(--gold); font: italic 1rem/1.25 var(--font-heading); }
