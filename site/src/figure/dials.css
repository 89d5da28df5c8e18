.dials { display: grid; grid-template-columns: repeat(3, 1fr); margin: 0 }
.dials > div { display: flex; flex-direction: column-reverse; align-items: center; gap: 0.2rem }
dt { color: var(--link); font-size: 0.82rem; font-weight: 600 }

dd {
  display: grid;
  place-items: center;
  width: 4rem;
  height: 4rem;
  margin: 0;
  padding: 0 0.8rem;
  border-radius: 50%;
  background:
    radial-gradient(closest-side, var(--sheet) calc(100% - 8px), transparent calc(100% - 7px)),
    conic-gradient(var(--link) var(--swing), var(--rule) 0);
  font-size: 0.95rem;
  font-variant-numeric: tabular-nums;
  line-height: 1.05;
  text-align: center;
}

.full { color: var(--link); font-size: 0.8rem; font-weight: 700 }
