pattern line { stroke: var(--red-pencil); stroke-width: 1.1; opacity: 0.6 }

.closures rect { stroke: var(--red-pencil); stroke-width: 0.7 }
.closures text { fill: var(--red-pencil); font: 10px var(--typed) }
.closures .open { fill: var(--all-clear) }

.sounding { color: var(--all-clear); pointer-events: none }
.sounding.lacking { color: var(--red-pencil) }
.sounding circle { fill: currentColor; stroke: var(--paper) }
.sounding text { fill: currentColor; font: 700 11px var(--font-sans); stroke-width: 5px }
