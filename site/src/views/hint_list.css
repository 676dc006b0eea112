.hints ul { display: grid; gap: 0.4rem; margin: 0; padding: 0; }

.hints li {
  display: grid;
  grid-template-columns: 1fr auto auto;
  align-items: center;
  gap: 0.15rem 0.35rem;
  margin: 0;
  padding: 0.45rem 0.5rem 0.45rem 0.65rem;
  border: 1px solid var(--border);
  border-radius: 8px;
  background: var(--background);
}

.hints li.previewed { border-color: var(--primary); }
.hints li > button { border: 1px solid var(--input); background: var(--card); }
.hints li > button:is(:hover, [aria-pressed="true"]) { background: var(--primary); color: var(--primary-foreground); }
.hints h3 { grid-column: 1 / -1; margin: 0; font: 700 0.98rem/1.25 var(--font-heading); letter-spacing: 0; }
.hints li p { color: var(--muted-foreground); font-size: 0.78rem; line-height: 1.35; }
.hints b { font-weight: 600; }
.setback { display: flex; gap: 0.3rem; margin-top: 0.15rem; font-weight: 700; overflow-wrap: anywhere; }
.setback :global(svg) { flex: none; width: 1.35em; height: 1.35em; }
.hints .tally.muted { font-size: 0.78rem; }

.preview {
  display: flex;
  flex-wrap: wrap;
  align-items: center;
  gap: 0.5rem;
  padding: 0.4rem 0.5rem 0.4rem 0.9rem;
  border: 1px solid var(--primary);
  border-radius: 8px;
  background: var(--card);
}

.preview p { flex: 1 1 12rem; margin: 0; }
.refusal { max-width: 8rem; font-size: 0.78rem; line-height: 1.2; }

.footprint { fill: none; stroke: #ffd23f; stroke-width: 13; filter: drop-shadow(0 0 6px #2f2418); }

@media (width < 32rem) {
  .preview { justify-content: end; gap: 0.25rem 0.5rem; padding-block: 0.25rem; }
  .preview p { flex-basis: 100%; font-size: 0.85rem; line-height: 1.2; }
  .preview :global(svg) { display: none; }
}
