.gallery { display: grid; grid-template-columns: repeat(4, 1fr); gap: 0.35rem }

.gallery button {
  display: grid;
  gap: 0;
  padding: 0.3rem 0.2rem;
  border: 1px solid var(--rule);
  border-radius: var(--radius);
  font-size: 0.75rem;
  text-align: center;
}

.gallery button:hover { border-color: var(--pen) }

.gallery [aria-pressed="true"] {
  border-color: var(--pen);
  background: color-mix(in srgb, var(--pen) 10%, transparent);
}

.gallery svg { width: 100%; height: 2.9rem }
.gallery path { fill: none; stroke: var(--pen); stroke-width: 17; stroke-linejoin: round }
