.fields { display: grid; grid-template-columns: minmax(0, 1fr); gap: 0.9rem }
.pair { display: grid; grid-template-columns: repeat(2, minmax(0, 1fr)); gap: 0.6rem }
header { display: flex; align-items: center; justify-content: space-between; gap: 0.5rem }
h2 { margin: 0; font: 700 1.2rem var(--font-heading); overflow-wrap: anywhere }
p { margin: 0 }
