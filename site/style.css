@import "stet/look";

@palette { color: #a8432a; gray: warm }

:root {
  --font-heading: "Iowan Old Style", "Palatino Linotype", Palatino, Georgia, "Liberation Serif", serif;
  --font-size: 14px;
  --radius: 6px;
  --paper: #faf4e6;
  --shade: #f1e6cd;
  --rule: #dfceaa;
  --ink: #33241c;
  --faint-ink: #72604f;
}

/* paint/colors.stet has the same four colors. */
.of-clay { --material: rgb(206 58 32) }
.of-chaff { --material: rgb(238 172 0) }
.of-beads { --material: rgb(24 102 204) }
.of-ash { --material: rgb(38 32 36) }

.app {
  display: grid;
  grid-template: "masthead masthead" auto "map panel" minmax(0, 1fr) "sieve panel" auto / minmax(0, 1fr) 25rem;
  height: 100dvh;
  background: var(--paper);
  color: var(--ink);
}
