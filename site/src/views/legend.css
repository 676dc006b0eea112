.caption { display: flex; flex-wrap: wrap; align-items: center; justify-content: space-between; gap: 0 1rem; }
.readout { flex: 1 1 20rem; margin: 0; padding-block: 0.3rem; font: italic 1.05rem var(--font-heading); }

.legend { display: flex; flex-wrap: wrap; gap: 0.2rem 0.9rem; margin: 0; padding: 0; font-size: 0.8rem; }
.legend li { display: flex; align-items: center; gap: 0.25rem; margin: 0; }
.legend :global(.swatch) { width: 1.5rem; height: 1.5rem; }
.legend small { color: var(--muted-foreground); font-size: inherit; }
.absent :global(.swatch) { opacity: 0.45; }
