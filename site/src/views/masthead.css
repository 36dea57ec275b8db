.masthead {
  grid-area: masthead;
  display: flex;
  flex-wrap: wrap;
  align-items: center;
  justify-content: space-between;
  gap: 0.5rem 1.5rem;
  padding: 0.6rem 1.1rem;
  border-bottom: 1px solid var(--rule);
}
.masthead h1 { margin: 0; font-size: 1.6rem; line-height: 1.15 }
.masthead hgroup p { margin: 0; font-size: 0.8rem; color: var(--faint-ink) }

.ledger { display: flex; gap: 1.4rem; margin: 0 }
.ledger div { position: relative; display: flex; flex-direction: column-reverse; min-width: 4.6rem; text-align: center }
.ledger div + div::before { content: "+"; position: absolute; top: 0.2rem; left: -1.4rem; width: 1.4rem; color: var(--faint-ink) }
.ledger div:last-child::before { content: "=" }
.ledger dd { margin: 0; font-size: 1.1rem; font-weight: 600; font-variant-numeric: tabular-nums; line-height: 1.4 }
.ledger dt { font-size: 0.75rem; font-weight: 400; color: var(--faint-ink); white-space: nowrap }

.clock { display: flex; align-items: center; gap: 0.7rem }
.clock p { min-width: 9rem; margin: 0; font: italic 1.1rem var(--font-heading); text-align: right }

@media (max-width: 72rem) {
  .masthead { gap: 0.3rem 1rem }
  .masthead h1 { font-size: 1.35rem }
  .ledger { gap: 1rem }
  .ledger div { min-width: 3.6rem }
  .ledger div + div::before { top: 0; left: -1rem; width: 1rem }
  .ledger dd { font-size: 0.95rem }
}

@media (56rem < width <= 72rem) {
  .masthead hgroup { max-width: 16rem }
}

@media (max-width: 36rem) {
  .ledger, .clock { width: 100% }
  .ledger div, .clock p { flex: 1 }
  .ledger div { min-width: min-content }
  .clock p { min-width: 0; line-height: 1.1; text-align: left }
}
