h2 { margin: 0.2rem 0 0; font-size: 1.1rem }
.blockages, .old-diaries { margin: 0 -0.5rem; padding: 0; list-style: none }
li { margin: 0 }
.blockage, .old-diary {
  display: grid;
  grid-template-columns: 1fr auto;
  align-items: baseline;
  gap: 0.25rem;
  width: 100%;
  padding: 0.55rem 0.5rem;
  border-radius: var(--radius);
  text-align: left;
}
.blockage:hover, .old-diary:hover { background: var(--shade) }
strong { font: 600 1.1rem var(--font-heading) }
small { color: var(--faint-ink); font-variant-numeric: tabular-nums }
.old-diary small:nth-child(even) { text-align: right }

/* As in the lanes, the oldest stripe is at the right. */
.core {
  grid-column: 1 / -1;
  display: flex;
  flex-direction: row-reverse;
  height: 1.7rem;
  border-block: 3px solid #b97550;
  background: #e3f3ee;
}
.core i { background: var(--material) }

.matches { grid-column: 1 / -1; font-size: 0.82rem; font-weight: 600; font-variant-numeric: tabular-nums }
