header {
  display: grid;
  grid-template-columns: minmax(0, 5fr) minmax(0, 7fr);
  align-items: center;
  gap: 1rem;
  padding: clamp(1.5rem, 6vh, 4rem) 0 2rem;
  border-bottom: 1px solid var(--rule);
  overflow-x: clip;
}

header > div:first-child { z-index: 1 }

h1 {
  margin: 0;
  font: 600 clamp(2.6rem, 5.6vw, 4.3rem)/1.02 var(--font-heading);
  letter-spacing: -0.02em;
}

h1 em { color: var(--input-color); font-weight: 400 }
p { margin: 1.25rem 0; font: 1.2rem/1.5 var(--font-heading) }

/* The look would lay this out as a trail of breadcrumbs. */
ol {
  display: block;
  list-style: decimal;
  margin: 0;
  padding-left: 1.3rem;
  color: var(--faint);
  font-size: 0.95rem;
  line-height: 1.7;
}

li { display: list-item; margin: 0 }
li::before { content: none }
a { color: var(--ink); text-decoration-color: var(--rule) }
a:hover { text-decoration-color: var(--input-color) }

/* The curves are taller than they are wide, so the picture can spill past its column. */
.showpiece { margin: 0 -14% 0 -10% }
.row { justify-content: center; color: var(--faint); font-size: 0.9rem }
.trace, .dot { --color: light-dark(oklch(0.6 0.17 var(--hue)), oklch(0.76 0.14 var(--hue))) }

.trace {
  fill: var(--color);
  fill-opacity: 0.05;
  stroke: var(--color);
  stroke-width: 1.6;
  stroke-linejoin: round;
}

.rod { stroke: var(--coupler-color); stroke-width: 3; stroke-linecap: round }
.dot { fill: var(--color); stroke: var(--paper); stroke-width: 1.5 }

@media (max-width: 54rem) {
  header { grid-template-columns: minmax(0, 1fr); gap: 0 }
  header > div:first-child { display: contents }
  nav { order: 1; margin-top: 1.25rem }
  .showpiece { margin: 1rem -12% 0 }
}
