.mark {
  position: absolute;
  display: grid;
  place-content: center;
  width: 3.4rem;
  height: 1.4rem;
  outline: 1px solid var(--ink);
  background: var(--paper);
  font: italic 0.85rem var(--font-heading);
  white-space: nowrap;
  pointer-events: none;
}
