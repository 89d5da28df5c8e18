.panel { gap: 0.85rem }
.score { display: flex; justify-content: space-between; font-size: 0.9rem }
.score span { color: var(--faint) }

.guesses, .outcome { display: grid; gap: 0.6rem }

.picker {
  display: grid;
  grid-template-columns: 3.9rem repeat(3, 1fr);
  align-items: center;
  gap: 0.35rem;
}

.picker span { color: var(--link); font-size: 0.9rem; font-weight: 600 }
.picker [aria-pressed="true"] { background: var(--link); color: var(--sheet) }

.marks { margin: 0; padding: 0; font-size: 0.92rem; list-style: none }
.marks li { display: flex; align-items: center; gap: 0.45rem; margin: 0; color: var(--faint) }
.marks span { color: var(--ink) }
.marks .right { color: var(--output-color) }
.marks .wrong { color: var(--poor) }

.advance { margin-top: auto }
