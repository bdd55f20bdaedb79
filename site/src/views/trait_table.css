.trait-table { --border: #d6caab; max-height: calc(100dvh - 10rem); }
.trait-table :global(:is(th, td)) { padding-inline: 6px; background: var(--paper); font-size: 0.82rem; }

/* A column's own width is in pixels, so these make room for larger text. The pinned names wrap. */
.trait-table :global(th) { width: 5.5rem; }
.trait-table :global(th:first-child) { width: max(140px, 6rem); }
button { white-space: normal; text-align: start; }

span { display: flex; margin: 0 -4px; padding: 0 4px; border-radius: 4px; }
.considered { background: var(--gold); }
.spoiled { opacity: 0.65; text-decoration: line-through; }
