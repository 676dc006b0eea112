.hints ul { display: grid; gap: 0.4rem; margin: 0; padding: 0; }

.hints li {
  display: grid;
  grid-template-columns: 1fr auto auto;
  align-items: center;
  gap: 0.15rem 0.35rem;
  margin: 0;
  padding: 0.45rem 0.5rem 0.45rem 0.65rem;
  border: 1px solid var(--border);
  border-radius: 8px;
  background: var(--background);
}

.hints li.previewed { border-color: var(--primary); }
.hints li > :global(button) { border: 1px solid var(--input); background: var(--card); }
.hints li > :global(button:is(:hover, [aria-pressed="true"])) { background: var(--primary); color: var(--primary-foreground); }
.hints h3 { grid-column: 1 / -1; margin: 0; font: 700 0.98rem/1.25 var(--font-heading); letter-spacing: 0; }
.hints li p { color: var(--muted-foreground); font-size: 0.78rem; line-height: 1.35; }
.hints b { font-weight: 600; }
.setback { display: flex; gap: 0.3rem; margin-top: 0.15rem; font-weight: 700; overflow-wrap: anywhere; }
.setback :global(svg) { flex: none; width: 1.35em; height: 1.35em; }
.hints .tally.muted { font-size: 0.78rem; }
