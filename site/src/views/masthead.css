header { display: flex; flex-wrap: wrap; align-items: center; gap: 0.3rem 0.5rem; padding: 0.7rem 0; }
h1 { flex: 1 1 18rem; margin: 0; font-size: 1.8rem; font-weight: 400; }
h1 em { color: var(--gold); }
.egg-number, .weather { padding-right: 0.4rem; color: var(--mist); font: italic 1rem var(--font-heading); }
.weather { display: flex; align-items: center; gap: 0.3rem; margin-right: auto; color: var(--weather); }
.buttons { display: flex; gap: 0.5rem; }

.top { display: flex; align-items: center; justify-content: space-between; }
h2 { margin: 0; font-size: 1.6rem; }
ol, p { font: 1.08rem/1.4 var(--font-heading); }
ol li { margin-top: 0.7rem; }

.collection { display: grid; grid-template-columns: repeat(auto-fill, minmax(5.6rem, 1fr)); gap: 0.4rem; padding: 0; list-style: none; }
.collection li { margin: 0; color: var(--faded-ink); font: 0.78rem/1.15 var(--font-heading); text-align: center; }
.collection .collected { color: var(--ink); font-weight: 700; }
.gap { display: grid; place-items: center; aspect-ratio: 310 / 290; border: 1px dashed #c4b694; border-radius: 6px; color: #b5a57f; font-size: 1.3rem; }

.legend { display: flex; flex-wrap: wrap; gap: 0.2rem 0.9rem; }
.legend > span { display: flex; align-items: center; gap: 0.3rem; font-size: 0.9rem; }
.twins { color: var(--faded-ink); font-size: 0.9rem; }
.marks { display: flex; justify-content: center; gap: 1px; margin: 0.2rem 0; }
.mark { display: grid; place-items: center; width: 1.05rem; aspect-ratio: 1; border: 1px dashed #c4b694; border-radius: 50%; color: #a3946f; font-size: 0.7rem; }
.mark.earned { border: 1px solid var(--ink); background: var(--weather); color: var(--ink); }

/* A phone has room for only two buttons in a row, and the collection gives the total too. */
@media (max-width: 600px) {
  h1 { flex-basis: auto; }
  .buttons button { padding-inline: 0.5rem; }
  .mark-total { display: none; }
}
