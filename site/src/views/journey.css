.seasons :global([role="tab"]) { flex: 1; height: auto; padding-block: 0.3rem; }
.telling { padding: 0; margin: 0; }

.summary { display: grid; line-height: 1.25; text-align: center; }
.summary b { color: var(--season); }

.section { width: 100%; border-radius: 6px; background: #d7e4e6; color-scheme: light; }
.section .water { fill: #7fb0b8; }
.section .land { fill: #d3bf90; stroke: #4a3b2a; stroke-width: 3; stroke-linejoin: round; }
.section .cloud { fill: #fff; stroke: #7d93a3; stroke-width: 3; }
.section .rain { stroke: #3a6db0; stroke-width: 3; stroke-dasharray: 11 7; animation: fall 0.6s linear 15; }
.section text { font: italic 36px var(--font-heading); fill: var(--season); }
.section circle { fill: var(--season); stroke: #fff; stroke-width: 4; }

.trail { color-scheme: light; }
.trail.faint { opacity: 0.5; }
.trail path { fill: none; stroke-linecap: round; }
.trail .bed { stroke: #fffdf5; stroke-width: 22; opacity: 0.85; }
.trail .flow { stroke: var(--season); stroke-width: 11; stroke-dasharray: 24 26; animation: blow 0.9s linear 10; }
.trail circle { fill: #ffffffe0; stroke: var(--season); stroke-width: 5; }

.goal { fill: none; stroke: #2f2418; stroke-width: 10; stroke-linejoin: round; }

/* These run for a few seconds after a journey is shown, and then let the page rest. */
@keyframes fall { to { stroke-dashoffset: -18; } }
@keyframes blow { to { stroke-dashoffset: -50; } }

@media (prefers-reduced-motion: reduce) {
  .section .rain, .trail .flow { animation: none; }
}
