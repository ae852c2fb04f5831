.stack { --gap: 0.75rem; margin-top: 0.5rem }
form { display: flex; flex-direction: row; align-items: start; gap: 0.5rem; max-width: none }
textarea { flex: 1; min-width: 0; min-height: 0; max-height: 12rem }
input.quiet { width: 6.7rem; margin-inline: -0.45rem }
input.name { width: 8.6rem; font-weight: 600 }
.row-buttons { display: grid; grid-template-columns: 1.9rem 1.9rem; justify-content: end }
.roster :global(tr) { --row-background: var(--card) }
.duties { font-size: 0.8rem }
