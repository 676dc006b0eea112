p.headings { display: flex; justify-content: space-between; color: var(--muted-foreground); font-size: 0.75rem; }

.wishes { display: grid; gap: 1px; max-height: 11rem; margin: 0 -0.4rem; padding: 2px; overflow-y: auto; }
.wishes li { display: flex; margin: 0; }

.wishes button {
  display: flex;
  flex: 1;
  align-items: center;
  gap: 0.45rem;
  padding: 0.2rem 0.4rem;
  border-radius: 6px;
  font-size: 0.875rem;
  text-align: start;
}

.wishes button:hover { background: var(--muted); }
.wishes button[aria-pressed="true"] { background: var(--muted); box-shadow: inset 0 0 0 1.5px var(--primary); }
.wishes :global(.swatch) { flex: none; width: 1.6rem; height: 1.6rem; }
.name { flex: 1; font-weight: 600; overflow-wrap: anywhere; }
.count { flex: none; display: flex; justify-content: end; box-sizing: content-box; padding-inline-start: 1.25rem; font-size: 0.75rem; }
.badge { flex: none; }

.wish path { fill: none; stroke-linecap: round; }
.wish .halo { stroke: #fffdf5; stroke-width: 19; }
.wish .border { stroke: #86216b; stroke-width: 9; stroke-dasharray: 20 17; }
.wish.granted .halo { stroke-width: 11; opacity: 0.8; }
.wish.granted .border { stroke-width: 5; stroke-dasharray: none; }
.wish circle { stroke: #86216b; stroke-width: 4; }

.wish text {
  font: italic 700 60px var(--font-heading);
  fill: #86216b;
  stroke: #fffdf5;
  stroke-width: 13;
  stroke-linejoin: round;
  paint-order: stroke;
}
