section + section { margin-top: 1rem }
header, .total { display: flex; justify-content: space-between; gap: 0.5rem }
header, p { margin: 0; padding: 0.3rem 0.5rem }
.total { margin-top: 0.3rem; padding-top: 0.5rem; border-top: 1px solid var(--border) }

.pick { width: 100%; padding: 0.3rem 0.5rem; border-radius: var(--radius); text-align: start; align-items: center }
.pick:hover { background: var(--secondary) }
.pick[aria-current="true"] { background: var(--selected) }

.step-row { display: grid; grid-template-columns: auto minmax(0, 1fr) auto; gap: 0.5rem }
.team-row { display: grid; grid-template-columns: minmax(0, 1fr) auto; gap: 0.15rem 0.5rem }
.team-row .name { font-weight: 600 }
.hours, .moved { justify-self: end }

/* The badge takes up no height, so the list stays still while a slider is dragged. */
.moved { display: flex; align-items: center; height: 0 }

.goal { padding-top: 0; font-size: 0.8rem }
.own-goal { grid-column: 1 / -1 }
.need { color: var(--muted-foreground) }
.need.short { color: var(--destructive); font-weight: 600 }

.gauge { grid-column: 1 / -1; position: relative; height: 6px; border-radius: 3px; background: var(--accent) }
.fill { display: block; height: 100%; border-radius: 3px; background: var(--chart-1); transition: width 0.2s }
.short .fill { background: var(--destructive) }
.notch { position: absolute; top: -2px; bottom: -2px; width: 2px; background: var(--foreground) }
