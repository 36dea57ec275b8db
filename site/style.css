@import "stet/look";

@palette { color: #a8432a; gray: warm }

:root {
  --font-heading: "Iowan Old Style", "Palatino Linotype", Palatino, Georgia, "Liberation Serif", serif;
  --font-size: 14px;
  --radius: 6px;
  --paper: #faf4e6;
  --shade: #f1e6cd;
  --rule: #dfceaa;
  --ink: #33241c;
  --faint-ink: #72604f;
}

/* paint/colors.stet has the same four colors. */
.of-clay { --material: rgb(206 58 32) }
.of-chaff { --material: rgb(238 172 0) }
.of-beads { --material: rgb(24 102 204) }
.of-ash { --material: rgb(38 32 36) }

.app {
  display: grid;
  grid-template: "masthead masthead" auto "map panel" minmax(0, 1fr) "sieve panel" auto / minmax(0, 1fr) 25rem;
  height: 100dvh;
  background: var(--paper);
  color: var(--ink);
}

.masthead {
  grid-area: masthead;
  display: flex;
  flex-wrap: wrap;
  align-items: center;
  justify-content: space-between;
  gap: 0.5rem 1.5rem;
  padding: 0.6rem 1.1rem;
  border-bottom: 1px solid var(--rule);
}
.masthead h1 { margin: 0; font-size: 1.6rem; line-height: 1.15 }
.masthead hgroup p { margin: 0; font-size: 0.8rem; color: var(--faint-ink) }

.map { grid-area: map; position: relative; overflow: clip; background: #ecdcb9 }
.map canvas { position: absolute; inset: 0; width: 100%; height: 100% }
#specks { touch-action: none; cursor: grab; outline-offset: -3px }
#specks:active { cursor: grabbing }
