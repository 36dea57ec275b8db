.panel { grid-area: panel; display: flex; flex-direction: column; min-height: 0; border-left: 1px solid var(--rule) }
.panel :global([role="tablist"]) { flex: none; margin: 0; padding-inline: 1.1rem }
.panel :global([role="tabpanel"]) { flex: 1; display: flex; flex-direction: column; gap: 0; min-height: 0; margin: 0; padding: 0 }

/* Only a diary can make the page taller. The other sheets scroll in the room that there is. */
.panel:not(:has(:global(.stripes))) { contain: size }

/* It fills the screen below the map, and has more room if anything in it is marked as a trace. */
@media (max-width: 56rem) {
  .panel { --least: var(--least-narrow-panel); min-height: max(100svh - var(--narrow-map), var(--least)); border-left: 0 }
  .panel:has(:global(.trace)) { --least: var(--least-traced-panel) }
}
