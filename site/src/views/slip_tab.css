.toolbar { --gap: 0.4rem }
select { flex: 1 1 7rem; width: 7rem; max-width: 13rem }
button:not(:hover) { background: var(--card) }
