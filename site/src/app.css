.app {
  display: grid;
  grid-template: "top" "main" "editor" "roster" "dock" / minmax(0, 1fr);
}

.toolbar { grid-area: top }

main { grid-area: main; container-type: inline-size; padding: 0.4rem clamp(1rem, 1.8vw, 2rem) 2rem }
main, .panel { display: grid; grid-template-columns: minmax(0, 1fr); grid-auto-rows: max-content; gap: 0.85rem }
.panel { margin: 0; padding: 0 }

.editor { grid-area: editor; padding: 1.1rem 1rem; border-block: 1px solid var(--border); background: var(--card) }
.dock { grid-area: dock; position: sticky; bottom: 0; z-index: 2 }
.roster { grid-area: roster; padding: 1rem 0.6rem; background: var(--sidebar) }

@media (width >= 50rem) {
  .app { grid-template: "top top" auto "roster main" auto "roster editor" 1fr "dock dock" auto / 16rem minmax(0, 1fr) }
  .roster { border-right: 1px solid var(--border) }
}

@media screen and (width >= 75rem) {
  .app {
    height: 100dvh;
    grid-template:
      "top top top" auto
      "roster main editor" minmax(0, 1fr)
      "roster dock editor" auto
      / 16rem minmax(0, 1fr) 20rem;
  }

  main, .roster, .editor { position: relative; overflow-y: auto }
  .editor { border-block: none; border-left: 1px solid var(--border) }
}
