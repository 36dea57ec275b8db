h2 { margin: 0.2rem 0 0; font-size: 1.1rem }
.finds { display: grid; grid-template-columns: repeat(8, 1fr); gap: 0.3rem; margin: 0; padding: 0; list-style: none }
.finds li { display: grid; aspect-ratio: 1; margin: 0; border-radius: var(--radius); background: var(--shade); box-shadow: inset 0 1px 3px var(--rule) }
.finds button { display: block; width: 100%; padding: 0.25rem; border-radius: inherit }
.finds button:hover, .finds button[aria-pressed="true"] { background: white; box-shadow: 0 0 0 2px var(--primary) }
