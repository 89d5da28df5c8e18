path { fill: none; stroke-linecap: round; stroke-linejoin: round }
.plate { fill: var(--coupler-color); stroke: var(--coupler-color); stroke-width: 15; opacity: 0.16 }
.strain { stroke: var(--poor); stroke-width: 15; opacity: 0.2 }
.curve { stroke: var(--pen); stroke-width: 2.2; stroke-dasharray: 0 6 }
.ink { stroke: var(--pen); stroke-width: 3.2 }
