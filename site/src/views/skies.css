.dials { display: flex; justify-content: space-around; gap: 0.5rem; }

.wind { margin: 0; text-align: center; }
.wind figcaption { margin-top: 0.4rem; font-size: 0.85rem; }
.wind b { display: block; color: var(--season); }

.dial {
  display: grid;
  place-items: center;
  width: 9rem;
  height: 9rem;
  border: 1px solid var(--border);
  border-radius: 50%;
  background: var(--background);
}

.dial > * { grid-area: 1 / 1; }

.dial button {
  width: 2.1rem;
  height: 2.1rem;
  min-height: 0;
  padding: 0;
  border: 0;
  border-radius: 50%;
  background: none;
  box-shadow: none;
  font-size: 0.75rem;
  transform: rotate(var(--angle)) translateY(-3.25rem) rotate(calc(-1 * var(--angle)));
}

.dial button:hover { background: var(--muted); }
.dial button[aria-pressed="true"] { background: var(--season); color: var(--card); }

.needle { display: flex; color: var(--season); }
.needle :global(svg) { width: 3.4rem; height: 3.4rem; stroke-width: 1.4; }

.scale { display: flex; justify-content: space-between; color: var(--muted-foreground); font-size: 0.75rem; }
