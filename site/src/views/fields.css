.captioned { display: grid; grid-template-columns: 6.5rem minmax(0, 1fr); align-items: baseline; gap: 0; font-weight: inherit }
textarea { resize: none }
.add { justify-self: start; color: var(--primary-text) }
.remove { color: var(--muted-foreground) }
.remove:hover { color: var(--destructive) }

@container (width < 28rem) {
  .captioned { grid-template-columns: minmax(0, 1fr) }
  textarea { margin-left: -0.4rem }
}
