section { font-size: 0.82rem; font-variant-numeric: tabular-nums; line-height: 1.35 }
h3 { margin: 0; font: italic 0.95rem / 1.35 var(--font-heading); letter-spacing: 0 }
h3 small { display: block; font: 0.82rem / 1.35 var(--font-sans); color: var(--faint-ink) }
p, li { margin: 0 }
p span { white-space: nowrap }

/* A line is kept for the corners, so that nothing moves when the first speck lodges. */
ul { display: flex; flex-wrap: wrap; gap: 0 0.9rem; min-height: 1.5rem; margin: 0; padding: 0; list-style: none }
li { display: flex; align-items: center; min-height: 1.5rem }
button { min-height: inherit; font-size: inherit; text-align: left; white-space: normal }

.where-before li { flex: 100%; flex-wrap: wrap; justify-content: space-between; gap: 0 0.5rem }
.where-before small { color: var(--faint-ink); font-size: 0.75rem }
