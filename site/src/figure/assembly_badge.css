.assembly { position: absolute; top: 0.5rem; left: 0.5rem; pointer-events: none }

p {
  display: grid;
  margin: 0;
  padding: 0.25em 0.6em;
  border-radius: 6px;
  color: var(--faint);
  font-size: clamp(0.7rem, 2cqw, 0.82rem);
  line-height: 1.35;
}

b { font-weight: 600 }
.switched, .jumped { color: var(--ink); animation: flash 1.6s ease-in }

@keyframes flash {
  from, 30% { background: light-dark(#ffd84d, #6b5400) }
}
