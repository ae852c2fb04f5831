.document {
  container-type: inline-size;
  display: flex;
  flex-direction: column;
  height: 100%;
  background: var(--card);
}

nav {
  display: flex;
  flex: none;
  align-items: center;
  height: 2.75rem;
  padding-inline: calc(var(--margin) - 0.6rem);
  overflow-x: auto;
  border-bottom: 1px solid var(--border);
  background: var(--background);
  white-space: nowrap;
}

.pages { position: relative; flex: 1; padding: 0 var(--margin) 6rem; overflow-y: auto }

section {
  display: grid;
  grid-template-columns: minmax(0, 1fr);
  max-width: 46rem;
  margin-inline: auto;
  padding-top: 1.5rem;
}

h2 {
  margin-bottom: 0.4rem;
  padding-bottom: 0.3rem;
  border-bottom: 2px solid;
  color: var(--primary-text);
  font-size: 0.95rem;
}

.event-title { --title-size: clamp(1.4rem, 5.5cqi, 2.1rem) }
