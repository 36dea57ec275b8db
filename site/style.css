@import "stet/look";

@palette { color: #a8432a; gray: warm }

:root {
  --font-heading: "Iowan Old Style", "Palatino Linotype", Palatino, Georgia, "Liberation Serif", serif;
  --font-size: 14px;
  --radius: 6px;
  --paper: #faf4e6;
  --shade: #f1e6cd;
  --rule: #dfceaa;
  --ink: #33241c;
  --faint-ink: #72604f;
}

/* These heights share out a small screen. From 360 by 340 up, the map and a diary's stripes are
   each promised 130px, which src/screens.tests checks. */
:root {
  /* These three keep that promise. On a narrow screen 40svh is 136px or more, and like the stripes'
     136px it leaves a little over once a 1px border is taken off. */
  --least-wide-map: 14rem;
  --narrow-map: 40svh;
  --least-stripes: 136px;

  /* The rest are for comfort, since a diary that needs more room makes the page taller. */

  /* The traces say where a diary's specks are and last lay. Past this height they scroll, so that
     they don't crowd out the stripes. On a wide screen that's about a third of the panel. */
  --most-wide-traces: max(27.75svh, 7rem);
  --most-narrow-traces: 12rem;

  /* A narrow panel has room for its tabs, a diary's head and foot, and a few stripes. With traces
     it has room for the most that they can take too, and a line more. */
  --least-narrow-panel: 28rem;
  --least-traced-panel: calc(var(--least-narrow-panel) + var(--most-narrow-traces) + 1rem);
}

/* paint/colors.stet has the same four colors. */
.of-clay { --material: rgb(206 58 32) }
.of-chaff { --material: rgb(238 172 0) }
.of-beads { --material: rgb(24 102 204) }
.of-ash { --material: rgb(38 32 36) }

/* It fills the screen, and scrolls if that's too short for the map or for a diary's stripes. */
.app {
  display: grid;
  grid-template: "masthead masthead" auto "map panel" minmax(var(--least-wide-map), 1fr) "sieve panel" auto / minmax(0, 1fr) 25rem;
  min-height: 100dvh;
  background: var(--paper);
  color: var(--ink);

  --background: var(--paper);
  --muted: var(--shade);
  --accent: var(--shade);
  --secondary: var(--shade);
  --border: var(--rule);
}

h2, h3 { font-family: var(--font-heading) }

.sheet { display: flex; flex-direction: column; gap: 0.7rem; padding: 1rem 1.1rem; overflow-y: auto }
.lede { margin: 0; font: 1.08rem / 1.4 var(--font-heading) }
.hint { margin: 0; font-size: 0.82rem; color: var(--faint-ink) }
.dot { flex: none; display: inline-block; width: 0.7em; height: 0.7em; border-radius: 50%; background: var(--material) }

/* On a narrow screen the map stays at the top, and the rest scrolls under it. */
@media (max-width: 56rem) {
  html { scroll-padding-top: var(--narrow-map) }
  .app { grid-template: "masthead" auto "map" var(--narrow-map) "panel" auto "sieve" auto / minmax(0, 1fr) }
}
