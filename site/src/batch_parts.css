.wash-count { display: inline-flex; flex-wrap: wrap; align-items: center; gap: .125rem .375rem; --drop: var(--unfinished) }
.wash-count.is-last { --drop: var(--rewashed); color: var(--foreground); font-weight: 600 }
.drops { display: inline-flex; flex-wrap: wrap; gap: 3px }
.drops i { width: .5rem; height: .5rem; border: 1.5px solid var(--drop); border-radius: 0 50% 50% 50%; rotate: 45deg }
.drops i.is-used { background: var(--drop) }

.note { display: flex; gap: .375rem; font-size: .8125rem; font-style: italic; overflow-wrap: anywhere }
.note :global(svg) { flex: none; margin-top: .125rem; color: var(--rewashed) }
.origin { color: var(--muted-foreground); font-style: normal; white-space: nowrap }
