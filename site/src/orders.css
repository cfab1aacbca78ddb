header {
  display: flex;
  flex-wrap: wrap;
  gap: 0.5rem;
  align-items: center;
  justify-content: space-between;
  padding-bottom: 0.5rem;
  border-bottom: 4px double var(--ink);
}

h2 { outline: none }

.cautions { padding: 0.4rem 0.7rem; border: 2px solid }
.cautions strong { letter-spacing: 0.08em; text-transform: uppercase }
.cautions p { margin: 0; font-size: 0.78rem }

.stowage {
  display: grid;
  grid-template-columns: repeat(auto-fill, minmax(13.5rem, 1fr));
  padding: 0;
  font-size: 0.78rem;
  list-style: decimal inside;
}

.stowage li { margin: 0 }

.signatures { display: flex; gap: 3rem; padding-top: 2rem }
.signatures span { flex: 1; border-top: 1px solid var(--ink) }

@media print {
  .buttons { display: none }
}
