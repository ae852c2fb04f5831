.duty { grid-template-columns: auto minmax(0, 15rem) minmax(3rem, 1fr) 1.9rem 1.9rem }
.times { display: flex; align-items: center; color: var(--muted-foreground) }

.track {
  position: relative;
  height: 0.55rem;
  margin-inline: 0.5rem;
  border-radius: 1rem;
  background: var(--secondary);
}

.bar { position: absolute; inset-block: 0; border-radius: inherit }
.bar:not(.gap) { background: color-mix(in srgb, var(--chart-1) 70%, var(--card)) }

.tied-things { padding: 0 0.45rem 0.2rem; color: var(--primary-text); font-size: 0.82rem }
.tied-things :global(svg) { margin-right: 0.35rem; vertical-align: -0.15em }

@container (width < 28rem) {
  .duty { grid-template-columns: auto minmax(0, 1fr) 1.9rem 1.9rem }
  .track { display: none }
}
