@import "stet/look";

@palette { color: #a8432a; gray: warm }

:root {
  --font-heading: "Iowan Old Style", "Palatino Linotype", Palatino, Georgia, "Liberation Serif", serif;
  --font-size: 14px;
  --radius: 6px;
  --paper: #faf4e6;
  --shade: #f1e6cd;
  --rule: #dfceaa;
  --ink: #33241c;
  --faint-ink: #72604f;
}

/* paint/colors.stet has the same four colors. */
.of-clay { --material: rgb(206 58 32) }
.of-chaff { --material: rgb(238 172 0) }
.of-beads { --material: rgb(24 102 204) }
.of-ash { --material: rgb(38 32 36) }

/* It fills the screen, and scrolls if that's too short for the map or for a diary's stripes. */
.app {
  display: grid;
  grid-template: "masthead masthead" auto "map panel" minmax(14rem, 1fr) "sieve panel" auto / minmax(0, 1fr) 25rem;
  min-height: 100dvh;
  background: var(--paper);
  color: var(--ink);

  --background: var(--paper);
  --muted: var(--shade);
  --accent: var(--shade);
  --secondary: var(--shade);
  --border: var(--rule);
}

h2, h3 { font-family: var(--font-heading) }

.sheet { display: flex; flex-direction: column; gap: 0.7rem; padding: 1rem 1.1rem; overflow-y: auto }
.lede { margin: 0; font: 1.08rem / 1.4 var(--font-heading) }
.hint { margin: 0; font-size: 0.82rem; color: var(--faint-ink) }
.dot { flex: none; display: inline-block; width: 0.7em; height: 0.7em; border-radius: 50%; background: var(--material) }

/* On a narrow screen the map stays at the top, and the rest scrolls under it. */
@media (max-width: 56rem) {
  html { scroll-padding-top: 40svh }
  .app {
    grid-template: "masthead" auto "map" 40svh "panel" minmax(max(60svh, 28rem), auto) "sieve" auto / minmax(0, 1fr);
  }
  .app:has(.where-now, .where-before) { grid-template-rows: auto 40svh minmax(max(60svh, 41rem), auto) auto }
}
