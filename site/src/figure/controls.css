.controls { padding: 0.75rem 1rem; border-top: 1px solid var(--rule) }
.row { --gap: 0.5rem }
.run { min-width: 6rem }
.angle, label, .situation { font-size: 0.9rem }
.angle { margin-left: 0.3rem; color: var(--faint); font-variant-numeric: tabular-nums }

/* This keeps its height, so that the page doesn't jump when the input meets a stop. */
.situation {
  display: flex;
  align-items: center;
  gap: 0.4rem 1rem;
  min-height: 2.9rem;
  margin-top: 0.5rem;
  outline: none;
}

p { flex: 1; margin: 0; line-height: 1.35 }
b { color: var(--poor) }
.hint { color: var(--faint) }
.choices { display: flex; flex-wrap: wrap; gap: 0.4rem }

@media (max-width: 66rem) {
  .situation { flex-direction: column; align-items: start; min-height: 4.2rem }
  p { flex: none }
}

@media (max-width: 30rem) {
  .situation { min-height: 5.3rem; font-size: 0.85rem }
  .angle { display: none }
}
