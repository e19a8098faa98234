@import "stet/look";

@palette { color: #0d7c88; gray: warm }

:root {
  --font-size: 14px;
  --font-heading: "Iowan Old Style", Charter, "Palatino Linotype", Georgia, serif;
  font-variant-numeric: tabular-nums;
  overflow-wrap: break-word;
}

.eyebrow {
  margin: 0;
  font: 600 0.72rem var(--font-sans);
  letter-spacing: 0.06em;
  text-transform: uppercase;
  color: var(--muted-foreground);
}

.clipped { min-width: 0; overflow: hidden; text-overflow: ellipsis; white-space: nowrap }

/* Each kind of stream has one color, wherever it's drawn. */
:root {
  --choice: light-dark(#1596a3, #3cc4cf);
  --transfer: light-dark(#7257d6, #a891f5);
}

.passage-choice { --stream: var(--choice) }
.passage-transfer { --stream: var(--transfer) }
.passage-overflow { --stream: light-dark(#dd8500, #f5ad42) }
.passage-restart { --stream: light-dark(#d1458d, #f07cb6) }
.passage-finish { --stream: light-dark(#81917a, #93a58b) }
.endless { --stream: var(--destructive) }
