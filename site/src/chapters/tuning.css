.picture { position: relative; padding: 0.5rem 1rem }
.done { color: var(--output-color); stroke-width: 3 }
.panel { --columns: 1.35fr 1.2fr 0.8fr }

.brief { margin: 0; padding: 0; font-size: 0.9rem; list-style: none }

.brief li {
  display: flex;
  align-items: center;
  gap: 0.45rem;
  min-height: 1.9rem;
  margin: 0;
  color: var(--poor);
}

.brief .met { color: var(--output-color) }
.brief span { color: var(--ink) }
.brief b { margin-left: auto; font-variant-numeric: tabular-nums; white-space: nowrap }

.advice { min-height: 7rem }
.advice h3 { margin-bottom: 0.3rem; color: var(--output-color) }
.advice button { margin-top: 0.5rem }

/* On a phone, the machine and its controls are out of sight of the windshield. */
.nearby { display: none; position: absolute; bottom: 0.5rem; left: 1rem }

@media (max-width: 54rem) {
  .nearby { display: block }
}
