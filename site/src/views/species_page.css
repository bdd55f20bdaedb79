article { display: grid; grid-template-columns: 1.1fr 1fr; align-items: center; gap: 1rem 1.4rem; }
h2 { margin: 0; font-size: 1.7rem; outline: none; }
p { margin: 0 0 0.6rem; font: 1.05rem/1.3 var(--font-heading); }
.latin { color: var(--faded-ink); font-style: italic; }

dl { display: block; margin: 0; font-size: 0.9rem; }
dl > div { display: grid; grid-template-columns: 3.5em 1fr auto; align-items: center; padding: 0.22rem 0; border-top: 1px solid #d6caab; }
dt, dd { display: flex; margin: 0; }
dt, .evidence { color: var(--faded-ink); font-size: 0.82rem; }
.agrees { color: #2c6a2f; }
.differs { color: var(--red-ink); }

footer { display: flex; flex-wrap: wrap; grid-column: 1 / -1; align-items: center; justify-content: end; gap: 0.5rem; }
.odds { flex: 1 1 14rem; margin: 0; font-style: italic; }

@media (max-width: 600px) {
  article { grid-template-columns: 1fr; }
  .odds { flex-basis: 100%; }
  article > :global(.plate) { max-height: 28dvh; }
}
