.verdict { display: grid; gap: 0.45rem }
header { display: flex; align-items: center; gap: 0.6rem }

.sum {
  display: grid;
  grid-template-columns: 1fr auto;
  font-size: 0.82rem;
  font-variant-numeric: tabular-nums;
}

.sum > span { color: var(--faint) }
.sum > div { display: flex; grid-column: 1 / -1 }

i {
  flex: none;
  border-radius: 0.55rem;
  background: var(--link);
  color: var(--sheet);
  font: 600 0.7rem/1.1rem var(--font-sans);
  text-align: center;
  overflow: clip;
}
