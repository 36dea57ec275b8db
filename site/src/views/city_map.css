.map { grid-area: map; position: relative; overflow: clip; background: #ecdcb9 }
.map canvas { position: absolute; inset: 0; width: 100%; height: 100% }
#specks { touch-action: none; cursor: grab; outline-offset: -3px }
#specks:active { cursor: grabbing }
#specks.pointing { cursor: pointer }

@media (max-width: 56rem) {
  .map { position: sticky; top: 0; z-index: 5; grid-row: map / sieve; height: var(--narrow-map); border-bottom: 1px solid var(--rule) }
}
