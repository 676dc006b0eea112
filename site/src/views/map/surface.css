.surface {
  position: absolute;
  inset: 0;
  width: 100%;
  cursor: crosshair;
  touch-action: none;
  user-select: none;
  outline-offset: -3px;
  transform: translateZ(0);
}

.surface > *, .surface :global(g) { pointer-events: none; }

.cursor { fill: #ffffff40; stroke: #fff; stroke-width: 8; }

.surface:focus:not(:focus-visible) { outline: none; }
