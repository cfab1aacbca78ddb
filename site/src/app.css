.sheet {
  max-width: 98rem;
  margin: 0 auto;
  padding: 1rem clamp(0.75rem, 2vw, 1.5rem) 2rem;
  background: var(--paper);
  color: var(--ink);
}

.desk {
  display: grid;
  grid-template-columns: minmax(0, 1fr);
  gap: 0.6rem 1rem;
  align-items: start;
  margin-top: 0.75rem;
}

.footing {
  display: flex;
  flex-wrap: wrap;
  gap: 0.4rem 1rem;
  align-items: center;
  justify-content: space-between;
  margin-top: 0.4rem;
}

@media (width >= 78rem) {
  .desk { grid-template: auto 1fr / minmax(0, 1fr) 25rem }
  .beside { grid-area: 1 / 2 / 3 }
}
