figure { margin: 0 }
svg { display: block; width: 100%; max-width: 30rem; margin-bottom: 0.2rem }
.water { fill: var(--water) }
.bed { fill: var(--sand) }
line { stroke: var(--red-pencil); stroke-dasharray: 4 3 }

.heap { fill: #dcae45; stroke: var(--ink); stroke-width: 0.6 }

/* What comes from the quarry is the color of stone. */
.heap.from-kettle { fill: #a5a39b }

.barge rect {
  fill: color-mix(in srgb, var(--tow) 14%, var(--paper));
  stroke: var(--tow);
  stroke-width: 1.2;
}

.barge text { font: 700 12px var(--typed); text-anchor: middle }
.aground rect { fill: #f3d3c8; fill-opacity: 0.85; stroke: var(--red-pencil) }
