.piles { display: grid; grid-template-columns: repeat(auto-fit, minmax(11.5rem, 1fr)); gap: .75rem }

.pile {
  display: grid;
  align-content: space-between;
  gap: .5rem;
  padding: .75rem;
  border-top: 4px solid var(--kind, var(--border));
  border-radius: var(--radius);
  background: color-mix(in srgb, var(--kind, var(--border)) 10%, transparent);
}

.pile input { height: 3.5rem; font-size: 1.75rem; font-weight: 700; text-align: center }
.pile.closed { margin: 0; place-content: center; justify-items: center; text-align: center }
.steps { display: grid; grid-template-columns: auto auto 1fr; gap: .375rem }
.steps button { min-height: 2.5rem; border: 1px solid var(--border); background: var(--card); white-space: nowrap }
.forecast { display: flex; flex-wrap: wrap; justify-content: space-between; gap: .25rem 1rem }

@media (width < 30rem) {
  .pile:not(.closed) { grid-template-columns: minmax(0, 1fr) auto; align-items: end }
  .pile .field-error { grid-area: 2 / 1 / auto / -1 }
  .pile input { height: 2.75rem; font-size: 1.375rem }
  .steps button { min-width: 2.5rem; min-height: 2.75rem }
}
