.sheet {
  max-width: 98rem;
  margin: 0 auto;
  padding: 1rem 1.5rem 2rem;
  background: var(--paper);
  color: var(--ink);
}

.desk { display: grid; grid-template-columns: minmax(0, 1fr) 25rem; gap: 1rem; margin-top: 0.75rem }

@media (width < 70rem) {
  .sheet { padding-inline: 0.75rem }
  .desk { grid-template-columns: minmax(0, 1fr) }
}
