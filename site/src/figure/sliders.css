.slider {
  display: flex;
  flex-wrap: wrap;
  align-items: center;
  font-size: 0.9rem;
  container-type: inline-size;
}

span:first-child { flex: 0 0 4.1rem; color: var(--link); font-weight: 600 }

.length {
  flex: 0 0 3.9rem;
  font-variant-numeric: tabular-nums;
  text-align: end;
  white-space: nowrap;
}

/* Neither a finger nor a mouse can place a slider to the millimeter, so each one has buttons. */
button {
  flex: none;
  width: 1.8rem;
  min-width: 0;
  height: 1.9rem;
  min-height: 0;
  padding: 0;
  touch-action: manipulation;
}

/* Each slider looks like its link, and its thumb is the pin at the end. */
input {
  --end: calc(9px + var(--share) * (100% - 18px));
  appearance: none;
  flex: 1;
  width: 0;
  height: 1.9rem;
  margin: 0;
  padding: 0;
  border: 0;
  background:
    radial-gradient(circle, var(--link) 5px, transparent 5.5px) 0 50% / 11px 11px no-repeat,
    linear-gradient(var(--link) 0 0) 6px 50% / calc(var(--end) - 6px) 11px no-repeat,
    linear-gradient(var(--rule) 0 0) 0 50% / 100% 2px no-repeat;
  box-shadow: none;
  cursor: ew-resize;
}

input::-webkit-slider-thumb {
  appearance: none;
  width: 18px;
  height: 18px;
  border: 5px solid var(--link);
  border-radius: 50%;
  background: var(--sheet);
  box-shadow: none;
}

input::-moz-range-thumb {
  box-sizing: border-box;
  width: 18px;
  height: 18px;
  border: 5px solid var(--link);
  border-radius: 50%;
  background: var(--sheet);
  box-shadow: none;
}

/* Where one line would squeeze the slider, its name and its amount go on a line above it. */
@container (width < 18.5rem) {
  span:first-child, .length { order: -1; flex-basis: 50%; margin-top: 0.2rem; line-height: 1.1 }
  input { flex-basis: 50% }
}
