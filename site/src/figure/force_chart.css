.chart { display: block; width: 100%; max-width: 24rem }
.frame { fill: none; stroke: var(--rule) }
.poor { fill: var(--poor); fill-opacity: 0.2 }
text { fill: var(--faint); font-size: 11px }

.line {
  fill: none;
  stroke: var(--ink);
  stroke-width: 2;
  stroke-linecap: round;
  stroke-linejoin: round;
}

.now { fill: var(--input-color); stroke: var(--sheet); stroke-width: 1.5 }
