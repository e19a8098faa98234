.shares { display: grid; grid-template-columns: minmax(0, 1fr); gap: 0.5rem }
header { display: flex; align-items: center; justify-content: space-between }

.share {
  display: grid;
  grid-template-columns: minmax(0, 1fr) 5.2rem auto;
  align-items: center;
  gap: 0 0.4rem;
  padding-left: 0.6rem;
  border-left: 3px solid var(--stream);
}

p { grid-column: 1 / 3; margin: 0 }
input[type="range"] { grid-column: 1; width: 100%; --ring: var(--stream) }
.input { min-height: 0; padding: 0 0.45rem 0 0; gap: 0 }
.input input { min-width: 0; min-height: 0; height: 1.7rem; padding: 0 0.2rem; text-align: end }
button { color: var(--muted-foreground) }
.pin[aria-pressed="true"] { color: var(--primary-text) }
.pin[aria-pressed="true"] :global(svg) { fill: currentColor }
