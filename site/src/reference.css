.reference { display: grid; gap: 1rem 1.5rem; align-items: start; margin-top: 1rem }
ul { margin: 0; padding-inline-start: 1.1rem; font: 0.92rem / 1.4 var(--font-heading) }
li { margin: 0 0 0.4rem }
.keys { font-size: 0.82rem }

@media (width >= 60rem) {
  .reference { grid-template-columns: 2fr 3fr 2fr }
}
