.picture { align-self: center; padding: 0.5rem }

/* On a phone, this keeps the machine next to its chart and readings. */
.panel { order: 2; --columns: 1fr 1.2fr 1.15fr }

.limit { opacity: 0.25 }
.limit path { stroke: var(--link); stroke-width: 7; stroke-linecap: round }

/* A folded coupler lies along the input, which has to show from under it. */
.limit .link-input { stroke-width: 15 }

/* This keeps its room when there are no strokes, so that the examples stay under a finger. */
.strokes { min-height: 11.5rem }

dl { display: block; margin: 0.4rem 0 0.6rem; font-size: 0.9rem }
dl div { display: flex; align-items: baseline; justify-content: space-between }
dt { color: var(--faint) }
dd { margin: 0; font-weight: 600; font-variant-numeric: tabular-nums }
