.planning { display: grid; gap: 0.4rem; outline-offset: 0.25rem; }
.planning:has(ol) { padding: 0.55rem 0.5rem 0.55rem 0.65rem; border: 1px solid var(--border); border-radius: 8px; background: var(--background); }

.planning ol { display: grid; gap: 0.3rem; margin: 0; padding: 0; list-style: none; counter-reset: step; }
.planning li { display: grid; grid-template-columns: 1.1rem minmax(0, 1fr) auto; column-gap: 0.35rem; margin: 0; }
.planning li::before { grid-row: span 2; counter-increment: step; content: counter(step) "."; }
.planning li::before, .planning h3 { margin: 0; font: 700 0.98rem/1.25 var(--font-heading); letter-spacing: 0; }
.planning li p { grid-column: 2; color: var(--muted-foreground); font-size: 0.78rem; line-height: 1.35; }
.planning li > :global(button) { grid-area: 1 / 3 / span 2; align-self: center; border: 1px solid var(--input); background: var(--card); }
.planning li > :global(button:is(:hover:enabled, [aria-pressed="true"])) { background: var(--primary); color: var(--primary-foreground); }
.planning p { overflow-wrap: anywhere; }
.planning li .spare { display: block; }
.planning b { font-weight: 600; }

.leaving { grid-column: 2 / -1; display: flex; align-items: center; gap: 0.6rem; }
.leaving label { align-content: center; min-height: 1.75rem; font-size: 0.78rem; font-weight: 400; }
.planning .left-out::before, .left-out h3 { color: var(--muted-foreground); }
.left-out :is(h3, p) { text-decoration: line-through; }

.findings:empty { position: absolute; }
.findings .objection:not(:first-child) { margin-top: 0.4rem; }
.searching { display: flex; align-items: center; gap: 0.5rem; }

/* There may be a hundred names. */
.unmet { max-height: 6.5rem; overflow-y: auto; }
