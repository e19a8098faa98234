.counts { display: grid; gap: 0.4rem }
label, .sum { display: grid; grid-template-columns: minmax(0, 1fr) 7.5rem; align-items: center; gap: 0.6rem }
label span { overflow-wrap: anywhere }
small { display: block }
input { grid-column: 2; min-width: 0; width: 100%; text-align: end }
p, .counts + :global(.alert) { margin: 0; overflow-wrap: anywhere }
.sum { padding-top: 0.5rem; border-top: 1px solid var(--border); font-weight: 650 }
output { padding-inline-end: 0.75rem; text-align: end }
