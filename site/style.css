@import "stet/look";

@palette { color: #0d7c88; gray: warm }

:root {
  --font-size: 14px;
  --font-heading: "Iowan Old Style", Charter, "Palatino Linotype", Georgia, serif;
  font-variant-numeric: tabular-nums;
}

.eyebrow {
  margin: 0;
  font: 600 0.72rem var(--font-sans);
  letter-spacing: 0.06em;
  text-transform: uppercase;
  color: var(--muted-foreground);
}

.clipped { min-width: 0; overflow: hidden; text-overflow: ellipsis; white-space: nowrap }
