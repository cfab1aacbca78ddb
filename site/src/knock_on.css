.former {
  fill: none;
  stroke: var(--tow);
  stroke-dasharray: 2 3;
  opacity: 0.6;
  pointer-events: none;
}

b { color: var(--tow) }
