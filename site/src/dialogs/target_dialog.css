.pair { display: grid; grid-template-columns: repeat(2, minmax(0, 1fr)); gap: 0.6rem }

.entries { display: grid; grid-template-columns: minmax(0, 1fr) 4.5rem 4.8rem auto; align-items: center; gap: 0.4rem }
.entries span { font-weight: 500 }
.entries :global(input) { min-width: 0; width: 100% }
#add-period { justify-self: start }
