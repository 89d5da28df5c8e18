section { padding-top: 3.5rem }

h2 {
  max-width: 41rem;
  margin: 0 auto 1rem;
  font: 600 clamp(1.6rem, 4vw, 2.15rem)/1.15 var(--font-heading);
}

h2 span { margin-right: 0.25em; color: var(--input-color) }
