.sheet {
  max-width: 98rem;
  margin: 0 auto;
  padding: 1rem 1.5rem 2rem;
  background: var(--paper);
  color: var(--ink);
}
