@import "stet/look";

@palette { color: #9a4a24; gray: warm }

:root {
  --font-heading: "Iowan Old Style", "Palatino Linotype", Palatino, Georgia, "Liberation Serif", serif;
  --background: light-dark(#f5eedc, #201b16);
  --card: light-dark(#fdf9ee, #2a241d);
  --muted: light-dark(#f1e9d4, #352d24);
  --popover: var(--card);
  --secondary: light-dark(#f0e8d3, #352d24);
  --accent: light-dark(#f0e8d3, #352d24);
  --input: light-dark(#82745c, #978a76);
  --border: light-dark(#ddd0b2, #453b2f);
}

.studio {
  display: grid;
  grid-template: "bar bar" auto "easel notes" minmax(0, 1fr) / minmax(0, 1fr) clamp(21rem, 29vw, 28rem);
  height: 100dvh;
}

.easel {
  grid-area: easel;
  display: flex;
  flex-direction: column;
  gap: 0.4rem;
  padding: 0.4rem 1rem 0.75rem;
  overflow-y: auto;
}

/* The map is as wide as it can be while the legend still fits below it. */
.easel > * { flex: none; width: min(100%, max(44rem, (100dvh - 15rem) * 1.643)); margin-inline: auto; }

.notes {
  grid-area: notes;
  display: flex;
  flex-direction: column;
  border-inline-start: 1px solid var(--border);
  background: var(--card);
}

.panel { margin: 0; display: flex; flex-direction: column; gap: 0.9rem; padding: 0.7rem 1.1rem 1.5rem; overflow-y: auto; }
.notes > [role="tablist"] { flex: none; padding-inline: 1.1rem; }

.panel > * { flex: none; }
.panel .stack { --gap: 0.55rem; }
.panel h2 { margin: 0; font-size: 1.2rem; }
.panel p { margin: 0; font-size: 0.875rem; line-height: 1.45; }

/* Words that a preview changes lie over hidden spares of all that they may become, and the browser
   doesn't scroll to follow them. So the hints below stay put. */
.steady { display: grid; align-items: start; overflow-anchor: none; }
.steady > * { grid-area: 1 / 1; }
.spare { visibility: hidden; }

.titled { display: flex; align-items: center; gap: 0.45rem; }
.titled .swatch { flex: none; width: 1.9rem; height: 1.9rem; }

.summer { --season: light-dark(#b5430f, #f5a06c); }
.winter { --season: light-dark(#25549b, #94bdf5); }

dialog.logbook { width: 42rem; }

@media (width < 70rem) {
  .roomy-only { display: none; }
}

/* In a narrow window the notes go below the map, and the page scrolls as a whole. */
@media (width < 56rem) {
  .studio { grid-template: "bar" auto "easel" auto "notes" 1fr / minmax(0, 1fr); height: auto; min-height: 100dvh; }
  .easel { padding-inline: 0.5rem; }
  .notes { border-inline-start: 0; border-top: 1px solid var(--border); }
  .panel { width: 100%; max-width: 36rem; margin-inline: auto; }
  .spare { display: none; }
}
