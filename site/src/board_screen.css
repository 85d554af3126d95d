.board { display: grid; gap: .75rem; padding: 0; list-style: none }

.order {
  position: relative;
  display: grid;
  grid-template-columns: minmax(0, 15rem) minmax(0, 1fr) 10.5rem;
  align-items: center;
  gap: 1rem 2rem;
  padding-block: .875rem;
  border-inline-start: 5px solid var(--unfinished);
}

.order.is-short { border-inline-start-color: var(--spoiled) }
.order.is-tight { border-inline-start-color: var(--rewashed) }
.order.is-filled { border-inline-start-color: var(--passed) }

.order-name { display: grid; gap: .125rem; overflow-wrap: anywhere }
.order-name h2 { font-size: 1.125rem }
.order-name a { color: inherit; text-decoration: none }
.order-name a::after { content: ""; position: absolute; inset: 0; z-index: 1 }
.order:hover { background: var(--muted) }
.order-outlook { display: grid; justify-items: end; gap: .375rem; text-align: end }

@media (width < 52rem) {
  .order { grid-template-columns: minmax(0, 1fr) auto; gap: .75rem }
  .order > :global(.tally) { grid-area: 2 / 1 / 3 / 3 }
}
