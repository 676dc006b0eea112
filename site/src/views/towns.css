.town circle { fill: #a8321f; stroke: #fbf4df; stroke-width: 9; }
.town text {
  font: italic 700 66px var(--font-heading);
  fill: #2f2418;
  stroke: #fbf4df;
  stroke-width: 14;
  stroke-linejoin: round;
  paint-order: stroke;
}

.town-form { display: flex; align-items: end; gap: 0.5rem; }
.town-form label { flex: 1; }

@media (width < 32rem) {
  .town text { font-size: 92px; }
}
