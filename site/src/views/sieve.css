.sieve { grid-area: sieve; display: flex; flex-wrap: wrap; gap: 0.5rem 1.4rem; padding: 0.55rem 1.1rem 0.7rem; border-top: 1px solid var(--rule) }
h2 { grid-column: 1 / -1; margin: 0; font: italic 1rem / 1.3 var(--font-heading); letter-spacing: 0 }

.materials, .house { display: grid; align-content: start; gap: 0.25rem }
.materials { grid-template-columns: auto auto }
.materials button { justify-content: start; gap: 0.4rem; padding-inline: 0.55rem }
.materials button[aria-pressed="true"] { background: white; box-shadow: 0 0 0 2px var(--material) }

.house { flex: 1 1 8.6rem; max-width: 11rem }
.house :global(.floating-panel) { max-height: 17rem !important; overflow-y: auto }
.when { flex: 9 1 19rem; min-width: 0 }
.option { display: grid; line-height: 1.3 }
.option small { color: var(--faint-ink) }

/* It's narrow enough to fit between Kiln Street and the edge of the map. */
.sifted {
  position: absolute;
  top: 0.6rem;
  right: 0.3rem;
  display: flex;
  align-items: start;
  width: 9.3rem;
  padding: 0.3rem 0.3rem 0.3rem 0.6rem;
  border-radius: var(--radius);
  background: white;
  box-shadow: 0 1px 6px rgb(80 50 20 / 0.35);
}
.sifted p { flex: 1; display: grid; margin: 0.25rem 0; font-size: 0.82rem; font-variant-numeric: tabular-nums; line-height: 1.35 }
.sifted span { white-space: pre-line }

@media (width > 56rem) {
  .sifted strong { min-height: 1.4rem; padding-right: 1.7rem }
  .sifted button { position: absolute; top: 0.1rem; right: 0.1rem }
}

@media (max-width: 76rem) {
  .sieve { gap: 0.5rem 0.8rem }
  .house { flex-basis: 7rem }
  .house .hint { display: none }
  .when { flex-basis: 15rem }
}

@media (max-width: 56rem) {
  .sifted { inset: 0 0 auto; align-items: center; width: auto; padding-block: 0; border-radius: 0; opacity: 0.93 }
  .sifted p { font-size: 0.72rem }
  .sifted span { white-space: normal }
}
