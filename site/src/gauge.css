polygon { fill: var(--water) }
polyline { fill: none; stroke: var(--deep-water); stroke-width: 2 }

/* The unseen rim makes a reading easy to catch. */
circle { fill: var(--deep-water); stroke: transparent; stroke-width: 16; cursor: ns-resize }
circle:hover { stroke: #2b6c8830 }

.heading { font: 700 11px var(--font-heading); letter-spacing: 0.12em }
.caption { font: italic 12.5px var(--font-heading) }
.level { fill: var(--faint-ink); font: 10px var(--typed); text-anchor: end }

.readings { position: relative; height: 1.6rem }

.readings input {
  position: absolute;
  top: 0;
  width: 3.6%;
  height: 1.4rem;
  padding: 0;
  text-align: center;
  translate: -50%;
}
