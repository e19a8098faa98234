header { display: flex; flex-wrap: wrap; align-items: center; gap: 0.3rem 0.6rem; margin-bottom: 0.7rem }
h2 { margin: 0; font: 700 2rem / 1.1 var(--font-heading); overflow-wrap: anywhere }

dl { display: grid; grid-template-columns: repeat(2, auto); justify-content: start; gap: 0.7rem 4cqw; margin: 0 }
dl > div { padding-left: 0.7rem; border-left: 2px solid var(--border) }
dd { margin: 0 }
dt, .note { font-size: 0.78rem; color: var(--muted-foreground) }
.figure { font-size: 1.4rem; font-weight: 650; line-height: 1.25 }
.peak { display: block; margin: 0.6rem 0 0; padding-block: 0.4rem; overflow-wrap: anywhere }

@container (width >= 36rem) {
  dl { grid-template-columns: repeat(4, auto) }
}
