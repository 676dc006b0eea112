.picture { display: block; max-width: 100%; }

.sheet { position: relative; width: 100%; }
