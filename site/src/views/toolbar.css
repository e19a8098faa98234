header { display: flex; align-items: center; gap: 0.3rem; padding: 0.45rem 1rem; border-bottom: 1px solid var(--border) }
h1 { margin: 0 auto 0 0.3rem; font-size: clamp(0.9rem, 3vw, 1.2rem); line-height: 1.05 }
.plan { max-width: 16rem }
