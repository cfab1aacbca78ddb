polyline { fill: none; stroke: var(--tow); stroke-width: 1.5; stroke-linejoin: round }
.stop { fill: var(--tow) }
.wait { fill: #ffd75e; stroke: var(--tow); stroke-width: 0.6 }
.name { fill: var(--tow); font: 700 11px var(--typed) }
