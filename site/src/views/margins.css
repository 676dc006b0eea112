text { font: italic 54px var(--font-heading); fill: #2c4146; }

.parallel path { stroke: #2c4146; stroke-width: 5; }

.vane { color-scheme: light; }
.vane circle { fill: #fdf9eebb; stroke: #2c4146; stroke-width: 4; }
.vane path { fill: none; stroke: var(--season); stroke-width: 13; stroke-linecap: round; stroke-linejoin: round; }
.vane text { text-anchor: middle; }
