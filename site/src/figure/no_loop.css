.no-loop {
  position: absolute;
  inset: 0;
  display: grid;
  place-content: center;
  gap: 0.6em;
  padding: 1rem;
  background: var(--sheet);
  font: clamp(0.9rem, 2.8cqw, 1.15rem)/1.45 var(--font-heading);
  text-align: center;
}

h3 { margin: 0; font-size: 1.35em }
p { max-width: 27em; margin: 0 }
