aside {
  display: flex;
  align-items: center;
  gap: 0.5rem;
  padding: 0.25rem var(--margin);
  border-top: 1px solid var(--border);
  background: var(--warning-soft);
}

p { flex: 1; margin: 0 }
.link { font-weight: 600 }
