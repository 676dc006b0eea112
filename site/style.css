@import "stet/look";

@palette { color: #9a4a24; gray: warm }

:root {
  --font-heading: "Iowan Old Style", "Palatino Linotype", Palatino, Georgia, "Liberation Serif", serif;
  --background: light-dark(#f5eedc, #201b16);
  --card: light-dark(#fdf9ee, #2a241d);
  --muted: light-dark(#ece3cc, #372f26);
  --border: light-dark(#ddd0b2, #453b2f);
}

.studio {
  display: grid;
  grid-template: "bar bar" auto "easel notes" minmax(0, 1fr) / minmax(0, 1fr) clamp(21rem, 29vw, 28rem);
  height: 100dvh;
}

.easel {
  grid-area: easel;
  display: flex;
  flex-direction: column;
  gap: 0.4rem;
  padding: 0.4rem 1rem 0.75rem;
  overflow-y: auto;
}

.easel > * { flex: none; }
