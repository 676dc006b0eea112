.shelf { display: grid; align-items: center; }
.shelf > :global(*) { grid-area: 1 / 1; }
.covered { visibility: hidden; }

.paints { display: flex; align-items: center; gap: 0.75rem; min-height: 3.9rem; }
.paints > .segmented { flex: none; margin-inline-start: auto; }

.pots { display: flex; flex-wrap: wrap; gap: 2px; }

.pot {
  flex: none;
  flex-direction: column;
  gap: 1px;
  height: auto;
  min-width: 3.7rem;
  padding: 0.25rem 0.35rem;
  border-color: transparent;
  background: none;
  box-shadow: none;
  font-size: 0.75rem;
}

.pot:hover { background: var(--muted); }
.pot[aria-pressed="true"] { box-shadow: inset 0 0 0 1.5px var(--primary); background: var(--card); }
.pot :global(.swatch) { width: 2rem; height: 2rem; }

.paints p { margin: 0; color: var(--muted-foreground); }
.paints .aside { flex: 1 1 0; font-size: 0.85rem; line-height: 1.2; }
.glyph { padding: 0.3rem; stroke-width: 1.5; }

/* Here the tools share a row with the title, which needs the room. */
@media (56rem <= width < 64rem) {
  .toolbox :global(svg) { display: none; }
}

@media (width < 56rem) {
  .toolbox { order: 1; display: flex; flex-basis: 100%; }
  .toolbox button { flex: 1 1 auto; padding-inline: 0.3rem; }
  .paints { gap: 0.25rem; }
}

@media (width < 32rem) {
  .toolbox :global(svg) { display: none; }
  .toolbox button { padding-inline: 0.15rem; font-size: 0.8rem; }
  .paints { flex-wrap: wrap; }
  .paints .aside { display: none; }
  .pot { min-width: 3.3rem; padding-inline: 0.15rem; }
}
