.explorer {
  display: grid;
  grid-template-columns: minmax(0, 1fr) 8.5rem minmax(0, 1fr);
  align-items: center;
  animation: appear 0.25s ease-out;
}

.wing { display: flex; align-items: center; margin-top: 1.3rem }
.side-outgoing { flex-direction: row-reverse }
.cards { position: relative; display: grid; grid-template-columns: minmax(0, 1fr); flex: 0 0 min(62%, 15rem) }
.cards h3 { position: absolute; top: -1.3rem }
.cards p { margin: 0 }

/* The cards that hang below a wing are left out of its height, so this makes room for them. */
.overhang { grid-row: 2 }

.hub {
  z-index: 1;
  margin-top: 1.3rem;
  display: grid;
  place-content: center;
  justify-items: center;
  gap: 0.25rem;
  padding: 0.5rem;
  border-radius: 12px;
  outline: none;
  background: var(--foreground);
  color: var(--background);
  text-align: center;
  overflow-wrap: anywhere;
}

.hub strong { font: 600 1.05rem / 1.15 var(--font-heading) }
.hub small { color: inherit }
.hub.trapped { background: var(--destructive-fill); color: var(--destructive-foreground) }

.stream {
  display: grid;
  grid-template-columns: minmax(0, 1fr) auto;
  align-content: center;
  gap: 0 0.4rem;
  min-height: 0;
  padding: 0 0.55rem;
  border: 1px solid var(--border);
  border-radius: 8px;
  background: var(--card);
  line-height: 1.3;
  text-align: start;
}

.side-incoming .stream { border-right: 4px solid var(--stream); border-radius: 8px 0 0 8px }
.side-outgoing .stream { border-left: 4px solid var(--stream); border-radius: 0 8px 8px 0 }
.stream b { font-weight: 500 }
.stream small { grid-column: 1 / -1; font-size: 0.74rem; color: var(--muted-foreground) }
button.stream:hover, .stream.on-trail { border-color: var(--stream); background: color-mix(in srgb, var(--stream) 12%, var(--card)) }

/* One unit is one pixel high, and the ribbons reach out above and below the box. */
svg { flex: 1; width: 0; height: 100px; overflow: visible }
.side-outgoing svg { transform: scaleX(-1) }

.band { fill: var(--stream); opacity: 0.4; transition: opacity 0.15s }
.followable { cursor: pointer }
.followable:hover .band, .on-trail .band { opacity: 0.85 }

.current {
  fill: none;
  stroke: var(--stream);
  stroke-width: 3;
  stroke-linecap: round;
  stroke-dasharray: 0.1 15.9;
  vector-effect: non-scaling-stroke;
  animation: drift 1.1s linear infinite;
}

.side-outgoing .current { animation-direction: reverse }
.on-trail .current { stroke: var(--foreground) }
.dry .current { stroke-width: 1; stroke-dasharray: 3 4; animation: none }

.legend { display: flex; flex-wrap: wrap; justify-content: center; gap: 0.2rem 1rem; margin: 0; padding: 0; list-style: none }
.legend li { margin: 0; font-size: 0.78rem; color: var(--muted-foreground) }
.legend li::before { content: ""; display: inline-block; width: 1rem; height: 0.45rem; margin-right: 0.35rem; border-radius: 2px; background: var(--stream) }

@keyframes drift { to { stroke-dashoffset: -16 } }
@keyframes appear { from { opacity: 0.2 } }

@media (prefers-reduced-motion: reduce) {
  .explorer, .current { animation: none }
}

/* With no room for both sides, the calls come in above the step and go out below it. */
@container (width < 34rem) {
  .explorer { grid-template-columns: minmax(0, 1fr); gap: 0.7rem }
  .overhang { grid-row: auto }
  .hub { display: flex; align-items: center; gap: 0.6rem; margin: 0; min-height: 3rem !important }
}
