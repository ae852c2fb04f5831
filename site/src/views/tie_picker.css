:global(.tie-form) { --popover-width: min(27rem, 100vw - 1rem) }
form { --gap: 0.75rem }
select { width: 100% }
label:has([type="radio"]) { align-items: start }
[type="radio"] { flex: none; margin-top: 0.2rem }
small { display: block }
.row { --gap: 0.4rem }

.tie {
  width: auto;
  padding-block: 0.1rem;
  border-radius: var(--radius);
  color: var(--muted-foreground);
  font-size: 0.82rem;
  text-align: start;
  white-space: normal;
}

.tied { color: var(--primary-text) }
.tie :global(svg) { margin-right: 0.35rem; vertical-align: -0.15em }
