.toolbar { --gap: 0.4rem }
select { width: 11.5rem }
button:not(:hover) { background: var(--card) }
