.trap { margin-top: 0.5rem; padding: 0.65rem 0.9rem; border: 1px solid var(--destructive); border-radius: 10px; background: var(--destructive-soft) }
p { margin: 0 }
.loop { display: flex; flex-wrap: wrap; align-items: center; gap: 0.4rem; margin-bottom: 0.3rem; color: var(--destructive) }
button { border-radius: 1rem; background: var(--card); max-width: 100% }
