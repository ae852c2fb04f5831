.cover {
  display: block;
  overflow: hidden;
  border-radius: var(--radius);
  font-weight: 600;
  text-align: start;
  white-space: nowrap;
}

.unfilled {
  border: 1px dashed var(--destructive);
  background: var(--destructive-soft);
  color: var(--destructive);
}

.unfilled :global(svg) { margin-right: 0.35rem; vertical-align: -0.15em }
.left { color: var(--muted-foreground); font-style: italic; font-weight: 400 }
.choices :global([role="listbox"]) { max-height: 15rem; overflow-y: auto }

.choice {
  display: flex;
  flex: 1;
  flex-wrap: wrap;
  align-items: baseline;
  justify-content: space-between;
  column-gap: 0.75rem;
}

.choices :global(input) { width: 100% }
.row:has(button) { --gap: 0.4rem; margin-top: 0.5rem }
