section {
  display: grid;
  grid-template-columns: minmax(0, 1fr);
  gap: 0.35rem;
  padding: 0.6rem clamp(1rem, 1.8vw, 2rem);
  border-top: 2px solid var(--primary);
  background: var(--popover);
  box-shadow: 0 -6px 18px rgb(0 0 0 / 0.08);
}

header, h2 { display: flex; align-items: center; gap: 0.3rem 0.5rem }
header { flex-wrap: wrap }
h2 { margin: 0 0.3rem 0 0; font: 700 1.2rem var(--font-heading) }
p, li { margin: 0 }

.overall { flex: 1 1 0; display: flex; flex-wrap: wrap; align-items: center; gap: 0.3rem }
.changes { max-height: 2lh; margin: 0; padding: 0; overflow-y: auto; list-style: none; font-size: 0.8rem }
.ripples { display: flex; gap: 0.4rem; overflow-x: auto }

.ripples button {
  flex: none;
  display: grid;
  justify-items: start;
  gap: 0.1rem;
  padding: 0.35rem 0.5rem;
  border: 1px solid var(--border);
  border-radius: 8px;
  font-size: 0.82rem;
  line-height: 1.2;
}

.ripples button:hover { background: var(--secondary) }
.ripples strong { max-width: 9rem }
