ol { margin: 0; padding: 0; list-style: none }
li { margin: 0; border-bottom: 1px solid var(--rule) }
li.selected { background: var(--paper-shade) }

li button {
  display: grid;
  grid-template-columns: 1.2rem 5rem 1fr;
  gap: 0.5rem;
  align-items: baseline;
  width: 100%;
  padding: 0.15rem 0.25rem;
  font-size: 0.8rem;
  text-align: start;
}

b { color: var(--red-pencil) }

.numeral {
  border-radius: 1rem;
  background: var(--red-pencil);
  color: white;
  font: 700 0.7rem / 1.2rem var(--font-sans);
  text-align: center;
}

.mark { pointer-events: none }
.mark circle { fill: var(--red-pencil); stroke: var(--paper) }
.mark text { fill: white; font: 700 10px var(--font-sans); text-anchor: middle }
.mark.three-digits text { font-size: 7.5px; translate: 0 -1px }

.cleared { display: flex; flex-wrap: wrap; gap: 1.5rem; align-items: center; margin: 1rem 0.5rem }

/* A rubber stamp. */
.cleared strong {
  padding: 0.3rem 0.9rem;
  border: 4px double;
  color: var(--all-clear);
  font: 700 1.2rem var(--font-heading);
  letter-spacing: 0.12em;
  text-transform: uppercase;
  rotate: -3deg;
}
