.good { fill: var(--output-color); fill-opacity: 0.1 }
.poor { fill: var(--poor); fill-opacity: 0.27 }
.unreachable { fill: none }
