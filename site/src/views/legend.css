.caption { display: flex; flex-wrap: wrap; align-items: center; justify-content: space-between; gap: 0 1rem; min-height: 2.4rem; }
.caption .segmented { margin-inline-end: 7.2rem; }
.readout { flex: 1 1 0; margin: 0; font: italic 1rem/1.15 var(--font-heading); }

.legend { display: flex; flex-wrap: wrap; gap: 0.2rem 0.9rem; margin: 0; padding: 0; font-size: 0.8rem; }
.legend li { display: flex; align-items: center; gap: 0.25rem; margin: 0; }
.legend :global(.swatch) { width: 1.5rem; height: 1.5rem; }
.legend small { color: var(--muted-foreground); font-size: inherit; }
.absent :global(.swatch) { opacity: 0.45; }

@media (width < 40rem) {
  .caption .segmented { margin-block: 0.2rem; }
  .readout { order: 1; flex-basis: 100%; min-height: 2.4em; padding-top: 0.5rem; }
}
