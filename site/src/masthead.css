header {
  display: flex;
  flex-wrap: wrap;
  gap: 0.5rem 1.5rem;
  align-items: end;
  padding-bottom: 0.6rem;
  border-bottom: 4px double var(--ink);
}

hgroup { margin-inline-end: auto }

hgroup p {
  margin: 0;
  color: var(--faint-ink);
  font-size: 0.66rem;
  letter-spacing: 0.14em;
  text-transform: uppercase;
}

h1 { margin: 0; font-size: 1.75rem; letter-spacing: 0; line-height: 1.1 }
.tools { display: flex; flex-wrap: wrap }
