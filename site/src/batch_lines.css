.lines { display: flex; flex-wrap: wrap; gap: .5rem; padding: 0; list-style: none }
.line { display: flex; flex-wrap: wrap; align-items: center; gap: .5rem .25rem; margin: 0; color: var(--rewashed) }
.line.has-rewash { width: 100%; order: -1; padding-bottom: .5rem; border-bottom: 1px solid var(--border) }
.line > :global(svg) { width: 1rem }

.tile {
  display: grid;
  gap: .125rem;
  min-width: 9.5rem;
  padding: .5rem .75rem;
  border: 1px solid var(--border);
  border-radius: var(--radius);
  background: var(--muted);
  color: var(--foreground);
  text-decoration: none;
}

.tile.is-open { border: 1px dashed var(--unfinished); background: none }
.tile:hover { border-color: var(--primary) }
.tile small { color: var(--muted-foreground) }
.counts { display: flex; gap: .625rem }
.trail { max-width: 24rem }
