.stack { --gap: 0.6rem }
.choice { display: grid; justify-content: start; gap: 0; width: 100%; padding: 0.55rem 0.8rem; border: 1px solid var(--border); border-radius: 8px; text-align: start }
.choice:hover { border-color: var(--ring); background: var(--selected) }
.drop { padding: 0.9rem }
