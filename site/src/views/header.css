.bar {
  grid-area: bar;
  display: flex;
  align-items: center;
  justify-content: space-between;
  gap: 0.5rem 1rem;
  padding: 0.45rem 1rem;
  border-bottom: 1px solid var(--border);
  background: var(--card);
}

.actions { display: flex; flex: 1 1 0; justify-content: end; gap: 0.15rem; }

.titles { flex: 1 1 0; min-width: 8rem; }

.titles h1 {
  margin: 0;
  color: var(--primary-text);
  font: 600 0.66rem/1.3 var(--font-sans);
  letter-spacing: 0.12em;
  text-transform: uppercase;
  white-space: nowrap;
}

.titles input {
  display: block;
  width: 100%;
  max-width: 24rem;
  height: 1.8rem;
  min-height: 0;
  margin-inline-start: -0.3rem;
  padding: 0 0.3rem;
  border: 0;
  background: none;
  box-shadow: none;
  font: 700 1.35rem var(--font-heading);
  text-overflow: ellipsis;
}

.titles input:hover { background: var(--muted); }

@media (width < 56rem) {
  .bar { flex-wrap: wrap; gap: 0.4rem 0.25rem; padding-inline: 0.75rem; }
  .actions { flex: none; gap: 0; }
}

@media (width < 32rem) {
  .titles { flex-basis: 100%; }
  .actions { flex: 1; justify-content: space-between; }
}
