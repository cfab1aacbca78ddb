.bars { display: flex; gap: 2px; height: 10rem; padding: 2px 2px 1.3rem; overflow-x: auto }

.bars button {
  position: relative;
  flex: 1 0 1rem;
  height: 100%;
  padding: 0;
  border-bottom: 1px solid var(--ink);
  background: none;
}

.bar {
  position: absolute;
  inset: auto 0 0;
  background-color: color-mix(in srgb, var(--tow) 25%, var(--paper));
}

.late .bar {
  background-image: repeating-linear-gradient(-45deg, #faf5e699 0 3px, transparent 3px 6px);
}

.bars button:hover .bar { outline: 1px solid var(--tow) }

.bars [aria-pressed="true"] .bar {
  outline: 2px solid var(--tow);
  background-color: color-mix(in srgb, var(--tow) 50%, var(--paper));
}

.hazard {
  position: absolute;
  inset: auto 0 3.6rem;
  display: flex;
  justify-content: center;
  padding-block: 0.3rem;
  background: var(--red-pencil);
  color: white;
}

.tons {
  position: absolute;
  bottom: 0.4rem;
  left: 50%;
  color: var(--ink);
  font-size: 0.78rem;
  writing-mode: vertical-rl;
  translate: -50%;
  rotate: 180deg;
}

.day {
  position: absolute;
  top: 100%;
  left: 0;
  padding: 2px 3px 0;
  border-left: 1px solid;
  color: var(--ink);
  font-size: 0.72rem;
  white-space: nowrap;
}

/* These keep their heights, so that the bars stay under the pointer from one answer to the next. */
.answer { min-height: 3lh; margin: 0 }
.outcome { display: flex; flex-direction: column; gap: 0.5rem; min-height: 19rem }
.outcome section { flex: 1; grid-template-rows: auto minmax(5rem, 1fr) }
ol { margin: 0; padding-inline-start: 2rem; overflow-y: auto; contain: size; font-size: 0.75rem }
li { margin: 0 }
strong { background: var(--highlighter); white-space: nowrap }

.grounds { display: flex; gap: 0.6rem; align-items: center; padding: 0.4rem 0.7rem; border: 2px solid }
.grounds p { margin: 0; font-weight: 700 }
