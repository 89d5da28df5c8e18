.atlas { grid-template-columns: minmax(0, 5fr) minmax(0, 6fr) }
.chart { align-self: center; padding: 0.5rem 0.25rem 0.5rem 0.75rem }
.machine { border-left: 1px solid var(--rule) }

.below {
  display: grid;
  grid-column: 1 / -1;
  grid-template-columns: 1fr 1fr 1.35fr;
  align-items: start;
  gap: 1rem 2rem;
  min-height: 14.5rem;
  border-top: 1px solid var(--rule);
  border-left: 0;
}

.legend button:not(.found) { border: 1px dashed var(--faint); background: none; color: var(--faint) }
.legend .found { border: 1px solid transparent }
i { width: 0.75rem; height: 0.75rem; border-radius: 3px; box-shadow: inset 0 0 0 1px var(--rule) }
.found i { background: var(--kind); box-shadow: inset 0 0 0 1px var(--faint) }
.found i.border { background: linear-gradient(135deg, transparent 42%, currentColor 0 58%, transparent 0) }

@media (max-width: 54rem) {
  .atlas, .below { grid-template-columns: minmax(0, 1fr) }
  .chart { justify-self: center; width: min(100%, 30rem) }
  .machine { border-top: 1px solid var(--rule); border-left: 0 }
}
