.captioned {
  display: grid;
  grid-template-columns: 7.7rem minmax(0, 1fr);
  align-items: baseline;
  gap: 0;
  font-weight: inherit;
}

.captioned > * { grid-column: auto }
textarea { resize: none }

.time {
  width: 3.75rem;
  font-family: var(--font-typed);
  font-size: 0.88rem;
  text-align: center;
  padding-inline: 0;
  text-overflow: clip;
}

.add { justify-self: start; color: var(--primary-text) }
.remove { color: var(--muted-foreground) }
.remove:hover { color: var(--destructive) }

@container (width < 28rem) {
  .captioned { grid-template-columns: minmax(0, 1fr) }
  textarea { margin-left: -0.4rem }
}
