.trail {
  display: grid;
  grid-template-columns: auto minmax(0, 1fr) auto;
  align-items: center;
  gap: 0.7rem;
  padding: 0.55rem 0.8rem;
  border: 1px solid var(--border);
  border-radius: 10px;
  background: var(--card);
}

.unstarted { border-style: dashed; border-color: var(--input); background: none; color: var(--muted-foreground) }

p { margin: 0 }
ol { display: flex; flex-wrap: wrap; gap: 0.35rem; margin: 0 0 0.4rem; padding: 0; list-style: none }
li { display: flex; align-items: center; gap: 0.35rem; margin: 0 }
li button { border-radius: 1rem; font-weight: 400 }
.stop { max-width: 30cqw }
li b, .leg { white-space: nowrap }
li button[aria-current="step"] { background: var(--foreground); color: var(--background) }
.leg { color: var(--muted-foreground) }
