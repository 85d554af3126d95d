/* The list scrolls by itself, so that the total and the buttons stay in sight. */
.choices { display: grid; gap: .5rem; max-height: 45dvh; overflow-y: auto }
.wash { display: flex; align-items: center; justify-content: space-between; min-height: 2.75rem }
.choice { display: flex; align-items: center; gap: .625rem; width: 100%; min-height: 2.75rem; padding-inline: .25rem; border-top: 1px solid var(--border) }
.choice:has(:disabled) { color: var(--muted-foreground) }
.total { margin: 0 }
