.bar {
  grid-area: bar;
  display: flex;
  align-items: center;
  justify-content: space-between;
  gap: 0.5rem 1rem;
  padding: 0.45rem 1rem;
  border-bottom: 1px solid var(--border);
  background: var(--card);
}

.actions { display: flex; gap: 0.15rem; }
