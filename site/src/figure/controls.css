.controls { padding: 0.75rem 1rem; border-top: 1px solid var(--rule) }
.row { --gap: 0.5rem }
.run { min-width: 6rem }
.angle, label, .situation { font-size: 0.9rem }
.angle { margin-left: 0.3rem; color: var(--faint); font-variant-numeric: tabular-nums }

/* This keeps room for its longest message, so that a stop moves no slider from under a finger. */
.situation {
  display: flex;
  flex-wrap: wrap;
  align-items: center;
  gap: 0.4rem 1rem;
  min-height: 5.1rem;
  margin-top: 0.5rem;
  outline: none;
}

p { flex: 1; margin: 0; line-height: 1.35 }
b { color: var(--poor) }
.hint { color: var(--faint) }
.aside { flex: none; width: 100%; font-size: 0.9em }
.choices { display: flex; flex-wrap: wrap; gap: 0.4rem }

@media (max-width: 66rem) {
  .situation { flex-direction: column; align-items: start; min-height: 7.8rem }
  p { flex: none }
}

@media (max-width: 30rem) {
  .situation { min-height: 8.5rem; font-size: 0.85rem }
  .angle { display: none }
}

/* The flywheel's switch has its name below it here, so that it doesn't start a new line. */
@media (max-width: 24rem) {
  label {
    grid-template-columns: auto;
    justify-items: center;
    gap: 0;
    font-size: 0.72rem;
    line-height: 1;
  }

  .situation { min-height: 9.6rem }
}
