.duty { grid-template-columns: auto 1rem minmax(0, 11.5rem) 1.2rem minmax(0, 1fr) 1.9rem 1.9rem }
i { text-align: center }
.tie-all { --gap: 0.25rem 0.75rem; margin-block: 0.3rem 0.6rem }
select.quiet { padding-right: 1.6rem }

@container (width < 34rem) {
  .duty { grid-template-columns: auto minmax(0, 1fr) minmax(0, 1fr) 1.9rem 1.9rem }
  i { display: none }
}
