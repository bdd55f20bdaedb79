.trait-table { --border: #d6caab; max-height: calc(100dvh - 10rem); }
.trait-table :global(:is(th, td)) { padding-inline: 6px; background: var(--paper); font-size: 0.82rem; }
button { white-space: nowrap; }
span { display: flex; margin: 0 -4px; padding: 0 4px; border-radius: 4px; }
.considered { background: var(--gold); }
.spoiled { opacity: 0.65; text-decoration: line-through; }
