.pin { position: absolute; display: flex; translate: -50% calc(-100% - 7px); white-space: nowrap; pointer-events: none }
/* On a small map the filter's card can't keep clear of every corner. */
.pin:has(.drop) { z-index: 1 }
.pin button { pointer-events: auto }

.tag {
  --tag: var(--ink);
  position: relative;
  padding: 0.15rem 0.55rem;
  border-radius: 1rem;
  background: var(--tag);
  color: var(--paper);
  font-size: 0.75rem;
  font-weight: 600;
  white-space: nowrap;
}
.tag::after { content: ""; position: absolute; top: calc(100% - 1px); left: calc(50% - 5px); border: 5px solid transparent; border-top-color: var(--tag) }
.pin.left { translate: calc(-100% - 7px) -50% }
.left .tag::after { top: calc(50% - 5px); left: calc(100% - 1px); rotate: -90deg }
.pin.right { translate: 7px -50% }
.right .tag::after { top: calc(50% - 5px); left: -9px; rotate: 90deg }
.pin.below { translate: -50% 7px }
.below .tag::after { top: -9px; rotate: 180deg }
.tag.drop { --tag: var(--primary); display: grid; padding: 0.35rem; font-size: 1rem }
.tag.urgent { padding: 0.25rem 0.9rem; font-size: 0.9rem }
button.tag:hover, .tag.urgent { --tag: var(--primary) }
.tag.house { background: white; color: var(--ink); box-shadow: 0 0 0 1px var(--ink) }
.tag small { margin-left: 0.35rem; color: inherit; font-size: inherit; font-weight: 400 }

.outline { position: absolute; border-radius: 1px; box-shadow: 0 0 0 2px white, 0 0 0 3.5px var(--ink); pointer-events: none }

@media (max-width: 36rem) {
  .tag { padding: 0.1rem 0.4rem; font-size: 0.66rem }
}
