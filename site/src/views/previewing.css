.preview {
  display: flex;
  flex-wrap: wrap;
  align-items: center;
  gap: 0.5rem;
  padding: 0.4rem 0.5rem 0.4rem 0.9rem;
  border: 1px solid var(--primary);
  border-radius: 8px;
  background: var(--card);
}

.preview p { flex: 1 1 12rem; margin: 0; }
.refusal { max-width: 8rem; font-size: 0.78rem; line-height: 1.2; }

.footprint { fill: none; stroke: #ffd23f; stroke-width: 13; filter: drop-shadow(0 0 6px #2f2418); }

@media (width < 32rem) {
  .preview { justify-content: end; gap: 0.25rem 0.5rem; padding-block: 0.25rem; }
  .preview p { flex-basis: 100%; font-size: 0.85rem; line-height: 1.2; }
  .preview :global(svg) { display: none; }
}
