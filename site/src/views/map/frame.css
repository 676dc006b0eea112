.map {
  border: 3px double #6b5539;
  border-radius: 4px;
  box-shadow: 0 2px 12px #3b2b1426;
}

/* The zoom buttons go below the map, where they don't cover any hexes. */
.map :global(:has(> button)) { inset: calc(100% + 0.8rem) -3px auto auto; }

/* A pan to the cursor doesn't glide, or its hex would still be out of sight as it's painted. Nor
   does a pinch, or the map would lag behind the fingers. */
.map:is(.has-cursor, .is-pinched) :global(:has(> .sheet)) { transition: none; }
