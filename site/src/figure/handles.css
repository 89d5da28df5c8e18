.handle { position: absolute; translate: -50% -50%; user-select: none; -webkit-user-select: none }

.ring {
  width: 44px;
  height: 44px;
  border-radius: 50%;
  cursor: grab;
  touch-action: none;
}

.ring::after {
  content: "";
  position: absolute;
  inset: calc(22px - clamp(11px, 2.6cqw, 19px));
  border: 2px solid var(--link);
  border-radius: 50%;
  background: color-mix(in srgb, var(--link) 16%, transparent);
  transition: scale 0.15s;
}

.ring:hover::after { scale: 1.15 }

.nib { background: radial-gradient(circle, var(--link) 5px, transparent 6px) }

/* tags.stet keeps the tags apart, and has their sizes. */
.tag {
  padding: 0.1em 0.55em;
  border-radius: 1em;
  color: var(--link);
  font-size: clamp(0.72rem, 2cqw, 0.82rem);
  font-weight: 700;
  white-space: nowrap;
}

.tag span { font-weight: 400 }

.stretchy {
  border: 1px solid color-mix(in srgb, var(--link) 45%, transparent);
  background: var(--sheet);
  cursor: move;
  touch-action: none;
}

.stretchy:hover { background: var(--link); color: var(--sheet) }

@container (max-width: 30rem) {
  .tag span { display: none }
}
