header { justify-content: space-between; margin: 0 }
h2 { margin: 0; font: 700 1.35rem var(--font-heading) }
ul { margin: 0.5rem 0 0; padding: 0; list-style: none }

li {
  display: flex;
  align-items: center;
  gap: 1rem;
  margin: 0;
  padding-block: 0.5rem;
  border-top: 1px solid var(--border);
}

li p { flex: 1; margin: 0 }
.caption { margin-block: 0.6rem 0.4rem }
.stand-ins { --gap: 0.4rem }
