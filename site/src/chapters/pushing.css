.reading header { display: flex; align-items: center; justify-content: space-between }
.reading h3 { font-variant-numeric: tabular-nums lining-nums }
.corner { --tone: var(--output-color); fill: var(--tone); fill-opacity: 0.2; stroke: var(--tone) }
.corner.poor { --tone: var(--poor); fill-opacity: 0.35 }

.arrow {
  fill: none;
  stroke: var(--link);
  stroke-width: 3;
  stroke-linecap: round;
  stroke-linejoin: round;
}
