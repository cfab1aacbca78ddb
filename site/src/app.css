.sheet {
  max-width: 98rem;
  margin: 0 auto;
  padding: 1rem 1.5rem 2rem;
  background: var(--paper);
  color: var(--ink);
}

.desk { display: grid; grid-template-columns: minmax(0, 1fr) 25rem; gap: 1rem; margin-top: 0.75rem }
.footing { display: flex; flex-wrap: wrap; gap: 0.4rem 1rem; align-items: center; justify-content: space-between; margin-block: 0.4rem 0.6rem }

/* On a narrow screen the drawings scroll sideways, since they'd be illegible if they shrank. */
.scroller { overflow-x: auto }
.drawings { min-width: 48rem }

@media (width < 78rem) {
  .sheet { padding-inline: 0.75rem }
  .desk { grid-template-columns: minmax(0, 1fr) }
}
