.rule { stroke: var(--rule); stroke-width: 0.5 }
.rule.midnight { stroke: #8b9aa0; stroke-width: 0.8 }
.frame { fill: none; stroke: var(--ink); stroke-width: 1.2 }

.heading { font: 700 11px var(--font-heading); letter-spacing: 0.12em; text-transform: uppercase }
.day, .hour { text-anchor: middle }
.hour { fill: var(--faint-ink); font-size: 8px }

.mile { fill: var(--faint-ink); font: 10px var(--typed); text-anchor: end }
.name { font: 12.5px var(--font-heading) }
.place line { stroke: var(--faint-ink); stroke-width: 0.6 }
.dock .name { font-weight: 700 }
.lock line { stroke: var(--ink); stroke-dasharray: 7 2 1.5 2 }
.shoal .name { font-style: italic }
.shoal line { stroke: #a08a4c; stroke-dasharray: 1 3 }
.shoal rect { fill: var(--sand); opacity: 0.35 }
