ol { display: grid; gap: 2px; margin: 0; padding: 0; list-style: none }

li {
  display: grid;
  grid-template-columns: 4.4rem minmax(0, 1fr) 3.6rem 3.6rem minmax(1.75rem, auto);
  gap: 0.4rem;
  align-items: center;
  margin: 0;
  font-size: 0.82rem;
  white-space: nowrap;
}

/* The slider is drawn in another file, and only has these styles because it's given a class. */
li input { width: 100%; min-width: 0; text-align: end }
li button { grid-column: 5 }
.draft { text-align: end }
.draft.trouble { font-weight: 700 }
.pile { font-size: 0.8rem }
mark { background: var(--highlighter); color: var(--ink) }
