.slider {
  display: grid;
  grid-template-columns: 3.9rem minmax(0, 1fr) 3.7rem;
  align-items: center;
  gap: 0.4rem;
  font-size: 0.9rem;
}

span:first-child { color: var(--link); font-weight: 600 }
.length { font-variant-numeric: tabular-nums; text-align: end; white-space: nowrap }

/* Each slider looks like its link, and its thumb is the pin at the end. */
input {
  --end: calc(9px + var(--share) * (100% - 18px));
  appearance: none;
  width: 100%;
  height: 1.9rem;
  margin: 0;
  padding: 0;
  border: 0;
  background:
    radial-gradient(circle, var(--link) 5px, transparent 5.5px) 0 50% / 11px 11px no-repeat,
    linear-gradient(var(--link) 0 0) 6px 50% / calc(var(--end) - 6px) 11px no-repeat,
    linear-gradient(var(--rule) 0 0) 0 50% / 100% 2px no-repeat;
  box-shadow: none;
  cursor: ew-resize;
}

input::-webkit-slider-thumb {
  appearance: none;
  width: 18px;
  height: 18px;
  border: 5px solid var(--link);
  border-radius: 50%;
  background: var(--sheet);
  box-shadow: none;
}

input::-moz-range-thumb {
  box-sizing: border-box;
  width: 18px;
  height: 18px;
  border: 5px solid var(--link);
  border-radius: 50%;
  background: var(--sheet);
  box-shadow: none;
}
