.piles { display: grid; grid-template-columns: repeat(auto-fit, minmax(11.5rem, 1fr)); gap: .75rem }

.pile {
  display: grid;
  align-content: space-between;
  gap: .5rem;
  padding: .75rem;
  border-top: 4px solid var(--kind, var(--border));
  border-radius: var(--radius);
  background: color-mix(in srgb, var(--kind, var(--border)) 10%, transparent);
}

.pile input { height: 3.5rem; padding-inline: .25rem; font-size: 1.75rem; font-weight: 700; text-align: center }
.pile.closed { margin: 0; place-content: center; justify-items: center; text-align: center }
.steps { display: grid; grid-template-columns: auto auto 1fr; gap: .375rem }
.steps button { min-height: 2.5rem; border: 1px solid var(--border); background: var(--card); white-space: nowrap }

/* Each box shares a row with its buttons, and still has room for 1,000,000. */
@media (width < 30rem) {
  .piles { grid-template-columns: minmax(0, 1fr) }
  .pile:not(.closed) { grid-template-columns: minmax(0, 1fr) auto; align-items: end; column-gap: .375rem; padding-inline: .5rem }
  .pile .field-error { grid-area: 2 / 1 / auto / -1 }
  .pile input { height: 2.75rem; font-size: min(1.375rem, 5vw) }
  .steps { gap: .25rem }
  .steps button { min-width: 2.5rem; min-height: 2.75rem; padding-inline: .5rem }
}
