.guide { padding: 1rem 1.25rem 1.25rem; border-radius: 12px; background: var(--paper); color: var(--ink); }
ul { display: grid; margin: 0; padding: 0; list-style: none; }
.possible { grid-template-columns: repeat(8, 1fr); gap: 0.5rem; }
