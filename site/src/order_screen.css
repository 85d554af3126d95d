hgroup { overflow-wrap: anywhere }
.overview { display: flex; flex-wrap: wrap; align-items: center; gap: 1rem 2.5rem }
.overview > :global(.tally) { flex: 1 1 18rem }
.verdict { display: flex; align-items: start; gap: 1rem }
.columns { align-items: start; --gap: 2.5rem }
.panels { --gap: 2rem }
section { display: grid; gap: .75rem; margin: 0; padding: 0; border: 0; overflow-wrap: anywhere }
section > h2 { margin: 0 }
