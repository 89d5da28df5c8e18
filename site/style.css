@import "stet/look";

@palette { color: #c2570c; gray: warm; buttons: ink }

/* This sheet has what the whole essay shares. Each view's own rules are beside its code. */
:root {
  --radius: 8px;
  --font-heading: "Iowan Old Style", "Palatino Linotype", Palatino, Charter, Georgia, serif;

  --paper: light-dark(#f7f3ea, #191816);
  --sheet: light-dark(#fffdf8, #211f1c);
  --ink: light-dark(#26231e, #ece7dc);
  --faint: light-dark(#6b6457, #a8a091);
  --rule: light-dark(#e0d8c7, #3a3630);

  --ground-color: light-dark(#666d78, #98a0ac);
  --input-color: light-dark(#bd5808, #f59a45);
  --coupler-color: light-dark(#2465b5, #6eaaf2);
  --output-color: light-dark(#187a55, #52c497);
  --pen: light-dark(#9333a8, #d98cea);
  --poor: light-dark(#cf2440, #ff6b81);
}

body { background: var(--paper); color: var(--ink) }

/* Whatever belongs to a link takes its color from --link. */
.link-ground { --link: var(--ground-color) }
.link-input { --link: var(--input-color) }
.link-coupler { --link: var(--coupler-color) }
.link-output { --link: var(--output-color) }
.link-pen { --link: var(--pen) }
.link-poor { --link: var(--poor) }
b[class*="link-"] { color: var(--link) }

/* On the map, a type takes its color from the link that spins. */
.kind-crank_rocker { --kind: color-mix(in srgb, var(--input-color) 42%, var(--sheet)) }
.kind-rocker_crank { --kind: color-mix(in srgb, var(--output-color) 38%, var(--sheet)) }
.kind-double_rocker { --kind: color-mix(in srgb, var(--coupler-color) 36%, var(--sheet)) }
.kind-double_crank { --kind: color-mix(in srgb, var(--pen) 32%, var(--sheet)) }
.kind-triple_rocker { --kind: light-dark(#f3e5b3, #46402a) }
.kind-no_loop { --kind: color-mix(in srgb, var(--ground-color) 50%, var(--sheet)) }

.essay { max-width: 70rem; margin: 0 auto; padding: 0 clamp(0.75rem, 3vw, 2rem) 4rem }

.prose { max-width: 41rem; margin: 0 auto; font: 1.19rem/1.6 var(--font-heading) }
.prose p { margin: 0 0 1em }

/* A figure has its picture on the left, and a panel of controls on the right. */
.figure {
  display: grid;
  grid-template-columns: minmax(0, 1fr) 20.5rem;
  margin: 2rem 0;
  border: 1px solid var(--rule);
  border-radius: 14px;
  background: var(--sheet);
  box-shadow: 0 12px 32px -20px rgb(60 40 10 / 0.35);
  overflow: clip;
}

.panel {
  display: flex;
  flex-direction: column;
  gap: 1.1rem;
  padding: 1.25rem;
  border-left: 1px solid var(--rule);
}

.panel h3 { margin: 0; font: 600 1.35rem/1.2 var(--font-heading) }
.panel p { margin: 0; font-size: 0.92rem; line-height: 1.45 }

.panel h4 {
  margin: 0 0 0.5rem;
  color: var(--faint);
  font: 600 0.72rem var(--font-sans);
  letter-spacing: 0.07em;
  text-transform: uppercase;
}

.chips { display: flex; flex-wrap: wrap; gap: 0.35rem }
.chips [aria-pressed="true"] { background: var(--ink); color: var(--sheet) }

/* A paired figure has a second picture beside the machine, and its panel below them both. */
.paired { grid-template-columns: minmax(0, 5fr) minmax(0, 6fr) }
.paired .machine { border-left: 1px solid var(--rule) }

.paired .panel {
  display: grid;
  grid-column: 1 / -1;
  grid-template-columns: var(--columns, 1fr 1fr 1.35fr);
  align-items: start;
  gap: 1rem 2rem;
  border-top: 1px solid var(--rule);
  border-left: 0;
}

@media (max-width: 54rem) {
  .paired .picture { justify-self: center; width: min(100%, 30rem) }
  .paired .machine { order: 1; border-top: 1px solid var(--rule); border-left: 0 }
  .figure, .paired .panel { grid-template-columns: minmax(0, 1fr) }
  .panel { padding: 1rem; border-left: 0; border-top: 1px solid var(--rule) }
  .prose { font-size: 1.1rem }
}
