aside { min-width: 0 }

aside :global([role="tablist"]) {
  display: grid;
  grid-template-columns: repeat(3, 1fr);
  gap: 1px;
  margin: 0;
  border: 1px solid var(--ink);
  background: var(--ink);
  box-shadow: none;
}

aside :global([role="tab"]) {
  display: block;
  min-height: 0;
  margin: 0;
  padding: 0;
  border: 0;
  border-radius: 0;
  background: var(--paper);
}

aside :global([role="tabpanel"]) { margin: 0; padding: 0 }
.tab-name { display: block; padding: 0.3rem 0; color: var(--tow); font: 700 0.82rem var(--typed) }
:global([aria-selected="true"]) > .tab-name { background: var(--tow); color: white }
:global(:focus-visible) > .tab-name { outline: 2px solid white; outline-offset: -4px }

/* The two halves stand side by side when the panel is under the chart and has room. */
.parts {
  display: grid;
  grid-template-columns: repeat(auto-fit, minmax(min(22rem, 100%), 1fr));
  gap: 0.6rem 1.5rem;
  align-items: start;
  padding-top: 0.6rem;
}

.half { display: grid; grid-template-columns: minmax(0, 1fr); gap: 0.6rem }
h2 { color: var(--tow); font-size: 1.1rem }
hgroup p { margin: 0; color: var(--faint-ink); font-size: 0.8rem }
.questions { display: flex; flex-wrap: wrap; gap: 0.4rem }
.questions button { flex: 1 }
.figures > :nth-child(-n + 2) { white-space: nowrap }
