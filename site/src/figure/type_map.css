.map {
  display: block;
  width: 100%;
  cursor: crosshair;
  touch-action: none;
  user-select: none;
  -webkit-user-select: none;
}

text { fill: var(--faint); font-size: 11.5px; text-anchor: middle }
.tick { font-size: 10.5px }
.axis { fill: var(--link); font-weight: 600 }

.territory path {
  fill: var(--paper);
  stroke: var(--faint);
  stroke-width: 0.8;
  stroke-linejoin: round;
}

.found path { fill: var(--kind) }
.found text { fill: var(--ink); font-weight: 600 }

.leader { fill: none; stroke: var(--ink); stroke-width: 0.8; stroke-dasharray: 2 3 }
.marker { fill: var(--ink); stroke: var(--sheet); stroke-width: 2.5; cursor: grab }
