/* Both rows keep their room when they're empty, so that a jam moves no slider. */
.readings {
  display: grid;
  grid-template: 3rem 3rem / 1fr 1fr;
  gap: 0.25rem;
  margin: 0.75rem 0 0;
  text-align: center;
}

dt { color: var(--link, var(--faint)); font-size: 0.8rem; font-weight: 600 }

dd {
  margin: 0;
  font: 600 1.25rem/1.2 var(--font-heading);
  font-variant-numeric: tabular-nums lining-nums;
}
