.assembly { padding: 0.35rem 0.5rem; border-top: 1px solid var(--rule); container-type: inline-size }

/* This keeps room for every notice, so that the controls don't move under a hand. */
.assembly > div {
  display: flex;
  flex-wrap: wrap;
  align-items: start;
  justify-content: space-between;
  min-height: 2lh;
  font-size: clamp(0.7rem, 2cqw, 0.82rem);
  line-height: 1.35;
}

@container (max-width: 34rem) {
  .assembly > div { flex-direction: column; justify-content: start; min-height: 3lh }
}

p { display: grid; margin: 0; padding: 0 0.6em; border-radius: 6px; color: var(--faint) }

b { font-weight: 600 }
.switched, .jumped { color: var(--ink); animation: flash 1.6s ease-in }

@keyframes flash {
  from, 30% { background: light-dark(#ffd84d, #6b5400) }
}
