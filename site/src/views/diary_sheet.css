header { position: relative; display: flex; align-items: center; gap: 0.4rem; padding: 0.6rem }
h2 { margin: 0; font-size: 1.35rem }
h3 { margin: 0; font-size: 1.2rem }
p { margin: 0 }
.stamp { position: absolute; top: 0.6rem; right: 1.1rem; padding: 0 0.4rem; border: 2px solid; border-radius: 3px; color: var(--primary-text); font-family: var(--font-heading); white-space: nowrap; rotate: -4deg }

/* The list grows upward, so a new stripe doesn't move the ones that are being read. It asks the
   page for its least height, however many stripes it holds. */
.stripes {
  flex: 1;
  display: flex;
  flex-direction: column-reverse;
  min-height: var(--least-stripes);
  contain: size;
  margin: 0;
  padding: 0;
  border-top: 1px solid var(--rule);
  overflow-y: auto;
  list-style: none;
}
.stripes > li { position: relative; margin: 0 }

.band { position: absolute; inset: 0 auto 1px 1.1rem; width: 3.6rem; background: var(--material); pointer-events: none }
.band i {
  position: absolute;
  inset: 0;
  background:
    radial-gradient(var(--material) 1.7px, transparent 2.2px) 0 0 / 9px 7px,
    radial-gradient(var(--material) 1.4px, transparent 1.9px) 3px 2px / 7px 11px;
}

.entry {
  display: grid;
  grid-template-columns: 1fr auto auto;
  align-items: baseline;
  gap: 0 0.5rem;
  width: 100%;
  padding: 0.25rem 1.1rem 0.25rem 5.5rem;
  border-radius: 0;
  line-height: 1.3;
  text-align: left;
}
.entry > :first-child { grid-column: span 2 }
.entry small { color: var(--faint-ink) }
.entry em { display: inline-block; margin-left: 0.4rem; color: var(--primary-text); font-family: var(--font-heading) }
.size, .when { text-align: right; font-variant-numeric: tabular-nums }
.when { grid-column: span 2 }

footer {
  display: grid;
  grid-template-columns: 3.6rem 1fr;
  align-items: center;
  gap: 0.6rem 0.8rem;
  padding: 0.7rem 1.1rem 0.9rem;
  border-top: 1px solid var(--rule);
  background: var(--shade);
  line-height: 1.35;
}
footer button { grid-column: 1 / -1 }

.entry:hover, .stripes > li.picked { background: var(--shade) }
.entry:focus-visible { outline-offset: -2px }
.dimmed .band { opacity: 0.15 }
.dimmed .entry { opacity: 0.5 }
.picked .band { left: 0; width: 4.7rem }

.shares { margin: 0; padding: 0.1rem 1.1rem 0.5rem 5.5rem; font-size: 0.82rem; list-style: none }
.shares li { display: flex; align-items: baseline; gap: 0.4rem; margin: 0 }
.shares .count { margin-left: auto; font-variant-numeric: tabular-nums }

/* However many old diaries are named, the stripes keep most of the room. */
.traces { flex: none; display: grid; gap: 0.3rem; max-height: var(--most-wide-traces); padding: 0 1.1rem 0.4rem; overflow-y: auto }
.traces:empty { display: none }
.picked .traces { max-height: none; padding-left: 5.5rem }

@media (max-width: 56rem) {
  .traces { max-height: var(--most-narrow-traces) }
}
