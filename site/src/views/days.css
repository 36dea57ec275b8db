.days { display: flex; align-items: center }
.days .icon { flex: none; width: 1.4rem; min-width: 0; padding: 0 }

.day { flex: 1; display: grid; grid-template-columns: minmax(0, 1fr); min-width: 0; padding: 2px 2px 0; border-radius: 3px }
.day:enabled:hover { background: var(--shade) }
.day[aria-pressed="true"] { background: white; box-shadow: 0 0 0 2px var(--ink) }
.days:has([aria-pressed="true"]) .day[aria-pressed="false"] .bar { opacity: 0.35 }

.bar { display: flex; flex-direction: column-reverse; width: 100%; max-width: 1.3rem; height: 2.9rem; margin-inline: auto; border-bottom: 1px solid var(--rule) }
.bar i { background: var(--material) }

.date { display: flex; align-items: center; justify-content: center; font-size: 0.72rem; color: var(--faint-ink) }
.date.feast { color: var(--primary-text); font-weight: 700 }
.date :global(svg) { flex: none; width: 0.7rem; height: 0.7rem; fill: currentColor }
