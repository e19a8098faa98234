p { margin: 0 }
.board { display: grid; grid-template-columns: minmax(0, 2fr) clamp(11.5rem, 28%, 15rem) minmax(0, 4fr) }
.board > div { display: grid; grid-template-columns: minmax(0, 1fr); align-items: center }

.jack {
  display: grid;
  grid-template-columns: auto minmax(0, 1fr) auto;
  align-items: center;
  gap: 0.4rem;
  height: 34px;
  min-height: 0;
  padding: 0 0.55rem;
  border: 1px solid var(--border);
  border-radius: 6px;
  background: var(--card);
  text-align: start;
}

.jack:hover { border-color: var(--foreground) }
.jack.trapped { border-color: var(--destructive); color: var(--destructive) }
.jack[aria-current="true"] { background: var(--foreground); color: var(--background) }

svg { width: 100%; overflow: visible }
.upward { transform: scaleX(-1) }
.cord { fill: none; stroke: var(--stream); opacity: 0.25; vector-effect: non-scaling-stroke; transition: opacity 0.2s }
.cord.lit { opacity: 1 }
