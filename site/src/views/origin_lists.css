.headline { margin: 0 0 0.8rem; font-size: 1.05rem }

.origins { display: grid; gap: 0.6rem 2rem; padding-top: 0.9rem; border-top: 1px solid var(--border) }
h3 { grid-column: 1 / -1; margin: 0; font: 700 1.2rem var(--font-heading) }
h4.eyebrow { margin-bottom: 0.25rem }

button {
  display: grid;
  grid-template-columns: 7rem minmax(0, 1fr) minmax(4rem, auto) 2.8rem;
  align-items: center;
  gap: 0.4rem;
  width: 100%;
  padding: 0.1rem 0;
  text-align: end;
}

button:hover .name { text-decoration: underline }
.name { text-align: start }
b { font-weight: 600 }
.bar { min-width: 2px; height: 0.7rem; border-radius: 0 3px 3px 0; background: var(--choice); transition: width 0.2s }
.by-team button:not(.own) .bar { background: var(--transfer) }

@container (width >= 40rem) {
  .origins { grid-template-columns: 5fr 4fr }
}
