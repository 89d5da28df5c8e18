.reach { fill: var(--link); fill-opacity: 0.04; stroke: var(--link); stroke-opacity: 0.55 }
.diagonal { stroke: var(--ink); stroke-width: 2; stroke-dasharray: 0 6; stroke-linecap: round }
.twin { stroke: var(--link); stroke-width: 15; stroke-linecap: round; opacity: 0.22 }
.twin-pin { fill: var(--sheet); stroke: var(--faint) }
