/* This keeps its size when there's nothing to chart, so that a jam moves no slider. */
.chart { display: grid; place-items: center; aspect-ratio: 320 / 270; container-type: size }

svg { display: block; width: 100%; overflow: visible }
p { margin: 1rem; color: var(--faint); font-size: 0.9rem; text-align: center }
text { fill: var(--faint); font-size: 13px; text-anchor: middle }
.up { text-anchor: end }
.axis { fill: var(--link); font-weight: 600 }

path { fill: none; stroke-linecap: round; stroke-linejoin: round }
.grid { stroke: var(--rule); stroke-width: 0.7 }
.bold { stroke: var(--output-color); stroke-width: 2.6 }
.pale { stroke: var(--output-color); stroke-width: 1.6; opacity: 0.35 }
.mark path { stroke: var(--faint); stroke-width: 0.8; stroke-dasharray: 2 3 }
.mark circle { fill: var(--sheet); stroke: var(--ink); stroke-width: 1.2 }
.now { fill: var(--input-color); stroke: var(--sheet); stroke-width: 1.5 }

/* The labels grow with the chart, so a wide one needs smaller type. */
@container (width > 22rem) {
  text { font-size: 10.5px }
}
