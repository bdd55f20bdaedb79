.bench { display: grid; gap: 0.6rem; outline: none; }

.portions { display: flex; flex-wrap: wrap; align-items: center; justify-content: space-between; gap: 0.3rem 0.75rem; }
.portions p { margin: 0; font-size: 0.85rem; color: var(--mist); }
.portions strong { color: var(--paper); }
ol { display: flex; gap: 3px; margin: 0; padding: 0; list-style: none; }

li {
  display: grid;
  place-items: center;
  width: 24px;
  height: 29px;
  margin: 0;
  border-radius: 50% 50% 46% 46% / 60% 60% 40% 40%;
  background: var(--paper);
  color: var(--night);
  font-size: 0.75rem;
  transition: background 0.3s;
}

li.kept { background: #9cc178; }
li.at-stake { background: var(--alarm); }
li.used { border: 1px dashed #62756d; background: none; color: var(--mist); }

.tests { display: grid; grid-template-columns: repeat(3, 1fr); gap: 0.5rem; }

.test {
  position: relative;
  display: flex;
  flex-direction: column;
  align-items: stretch;
  gap: 0.2rem;
  min-height: 6.9rem;
  padding: 0.55rem 0.65rem 0.65rem;
  border: 1px solid #42594f;
  border-radius: 10px;
  background: #21332e;
  color: var(--paper);
  text-align: start;
  cursor: pointer;
  transition: background 0.2s, border-color 0.2s;
}

.test:hover { border-color: var(--gold); background: #2a403a; }
.test.threatened { border-color: var(--alarm); background: #442a24; }
.test[aria-disabled="true"] { border: 1px dashed #3b4d46; background: none; color: #93a39b; cursor: default; opacity: 1; }
.test[aria-disabled="true"]:not(.done) .name { text-decoration: line-through; }
.test.done { border: 1px solid var(--paper); background: var(--paper); color: var(--ink); }

.name { display: flex; align-items: center; gap: 0.4rem; font: 700 1rem/1.3 var(--font-heading); }
.about { display: flex; flex: 1; flex-direction: column; font-size: 0.8rem; line-height: 1.45; }
.has-new-price .terms { text-decoration: underline 2px var(--gold); text-underline-offset: 3px; }
.repriced { position: absolute; top: -0.45rem; right: 0.5rem; padding: 0 0.4rem; border-radius: 4px; background: var(--gold); color: var(--night); font-size: 0.7rem; font-weight: 700; line-height: 1.35; }
.risk { margin-bottom: 0.3rem; color: var(--alarm); }
.harmless { color: var(--mist); }
.excuse { margin-top: auto; font-style: italic; }
.result { margin-top: auto; font: italic 1.45rem var(--font-heading); animation: appear 0.6s; }

.groups { display: flex; flex-wrap: wrap; gap: 2px; margin-top: auto; }
.groups span { display: flex; flex-basis: 0; align-items: center; justify-content: center; gap: 1px; padding: 2px; border-radius: 4px; background: #47665a; font-size: 0.72rem; }

@media (max-width: 560px) {
  .tests { grid-template-columns: 1fr 1fr; }
}
