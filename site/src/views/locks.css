.fence-halo { fill: none; stroke: #fffdf5; stroke-width: 17; opacity: 0.8; }
.fence { fill: none; stroke: #2b3a55; stroke-width: 8; }
.padlocks { fill: #2b3a55; fill-rule: evenodd; stroke: #fffdf5; stroke-width: 6; paint-order: stroke; opacity: 0.75; }
