.rake { padding: 0.2rem 1.1rem 0.4rem 5.5rem }
.raked { flex: none; margin: 0; padding: 0 1.1rem 0.5rem; outline: none }
.rake button { border: 1px solid var(--faint-ink); background: var(--paper) }
