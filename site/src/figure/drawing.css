.edge, .bar { fill: none; stroke-linecap: round }
.edge { stroke: var(--sheet); stroke-width: 18 }
.bar { stroke: var(--link); stroke-width: 15 }
.link-ground .edge { stroke: none }
.link-ground .bar { stroke-width: 11; opacity: 0.55 }
.pin { fill: var(--sheet); stroke: rgb(0 0 0 / 0.45); stroke-width: 1.2 }
.mount { fill: var(--rule); stroke: var(--ground-color); stroke-width: 1.5; stroke-linejoin: round }
.grid { fill: none; stroke: var(--rule); stroke-width: 0.7; opacity: 0.6 }
