.sheet { flex: none; padding-block: 0.8rem }
.sweepers { flex: 1; min-height: 0; max-height: 100%; margin: 0; padding: 0; border-inline: 0; border-radius: 0; font-size: 0.82rem }
.sweepers :global(:is(th, td)) { min-width: 0; padding: 0.2rem 0.3rem; font-size: 0.82rem }
.sweepers :global(:is(th, td):first-child) { padding-left: 1.1rem }
.sweepers :global(:is(th, td):last-child) { padding-right: 0.8rem }
.sweepers :global(table) { width: 100%; min-width: 0; margin: 0 }
.sweepers :global(th button) { gap: 1px; max-width: none; margin: 0; padding-inline: 0; font-size: 0.78rem }
.sweeper { display: grid; justify-items: start; gap: 0; line-height: 1.25; white-space: nowrap }
.sweeper:hover strong { text-decoration: underline }
.sweeper small { color: var(--faint-ink) }
