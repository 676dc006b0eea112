.niches { width: 100%; font-size: 11px; }
.niche rect { stroke: var(--card); stroke-width: 1.5; }
.niche text { fill: #2f2418; text-anchor: middle; }
.niche.current text { font-weight: 700; }
.warmth { fill: var(--muted-foreground); text-anchor: end; }
.rain { fill: var(--muted-foreground); text-anchor: middle; }
circle { fill: #a8321f; stroke: #fff; stroke-width: 2; }
