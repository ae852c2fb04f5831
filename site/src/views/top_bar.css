header {
  display: flex;
  align-items: center;
  gap: 0.4rem;
  padding: 0.5rem var(--margin);
  background: #1b3f34;
  color: #fffcf0;
}

h1 {
  display: flex;
  align-items: center;
  gap: 0.5rem;
  margin: 0 auto 0 0;
  font-size: 1.3rem;
  white-space: nowrap;
}

.ghost:not(:disabled) { color: inherit }
