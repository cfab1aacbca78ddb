ul { display: flex; flex-wrap: wrap; gap: 0.2rem 0.8rem; padding: 0; list-style: none }
li { margin: 0 }
li:has(.swatch) { display: flex; gap: 0.3rem; align-items: center }
.swatch { width: 0.9rem; height: 0.7rem; border: 1px solid }

.hatched {
  color: var(--red-pencil);
  background: repeating-linear-gradient(-45deg, currentColor 0 1px, transparent 1px 4px);
}

.stopped { height: 0.35rem; background: currentColor }
.running-empty { height: 0; border-width: 2px 0 0; border-style: dashed }
.waiting { background: var(--highlighter) }

/* With room for the longest name, choosing a tow can't rewrap the legend and move the tabs below. */
@media (width < 78rem) {
  li:has(.hatched) { min-width: 13rem }
}

@media (width < 30rem) {
  li:has(.hatched) { min-width: 100% }
}
