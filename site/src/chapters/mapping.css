.picture { align-self: center; padding: 0.5rem 0.25rem 0.5rem 0.75rem }
.legend { min-height: 12rem }

.legend button:not(.found) {
  border: 1px dashed var(--faint);
  background: none;
  color: var(--faint);
}

.legend .found { border: 1px solid transparent }
i { width: 0.75rem; height: 0.75rem; border-radius: 3px; box-shadow: inset 0 0 0 1px var(--rule) }
.found i { background: var(--kind); box-shadow: inset 0 0 0 1px var(--faint) }

.found i.border {
  background: linear-gradient(135deg, transparent 42%, currentColor 0 58%, transparent 0);
}
