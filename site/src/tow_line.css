polyline { fill: none; stroke: var(--tow); stroke-width: 1.5; stroke-linejoin: round }
.stop { fill: var(--tow) }
.empty-run { stroke-dasharray: 7 4 }
.unladen { fill: var(--paper); stroke: var(--tow) }
.wait { fill: var(--highlighter); stroke: var(--tow); stroke-width: 0.6 }
.name { fill: var(--tow); font: 700 11px var(--typed); pointer-events: auto }
.grip { fill: var(--paper); stroke: var(--tow); stroke-width: 2 }

/* A wide, unseen copy of the line makes it easy to catch. */
.reach { stroke-width: 14; stroke-linecap: round; opacity: 0 }
.hovered .reach, .selected .reach { opacity: 0.12 }
.selected .track { stroke-width: 2.8 }
.selected .empty-run { stroke-width: 2 }
.selected .grip { fill: var(--tow); stroke: var(--paper); r: 7.5px }

.deadlines path { fill: none; stroke: var(--tow); stroke-width: 1.5 }
.deadlines text { fill: var(--tow); font: italic 11px var(--font-heading) }

.tow { cursor: ew-resize; outline: none }
.tow:focus-visible .reach { opacity: 0.25 }
