input[type=search] { flex: 0 1 18rem }
.lane-picker { display: none }

.lanes { display: grid; grid-template-columns: repeat(3, minmax(0, 1fr)); align-items: start; gap: 1rem }
.lane { padding: .75rem; border: 0; border-radius: var(--radius); background: var(--muted); outline: 0 }
.lane > * + * { margin-top: .75rem }
.lane > header { display: flex; flex-wrap: wrap; align-items: baseline; justify-content: space-between; padding-inline: .25rem }
.lane h2 { font-size: 1rem }
small { color: var(--muted-foreground) }

.group { border: 1px solid var(--border); border-radius: var(--radius); background: var(--card); overflow: hidden }
.group > header { display: flex; align-items: start; justify-content: space-between; gap: .5rem; padding: .625rem .75rem; overflow-wrap: anywhere }
.group h3 { font-size: .9375rem }
.group h3 a:not(:hover) { color: inherit; text-decoration: none }
.group ul { padding: 0; list-style: none }
.unfold, .combine { width: 100%; border-top: 1px solid var(--border); border-radius: 0 }

.batch { display: flex; flex-wrap: wrap; align-items: center; gap: .25rem; margin: 0; padding: .625rem .75rem; border-top: 1px solid var(--border) }
.batch.is-rewash { box-shadow: inset 3px 0 var(--rewashed) }
.batch > :global(.note) { flex-basis: 100%; max-width: none }
.about { display: grid; flex: 1; gap: .125rem; min-width: 0 }
.batch-name a { margin-inline-end: .25rem; font-weight: 600 }

@media (width < 62rem) {
  input[type=search] { flex-grow: 1 }
  .lane-picker { display: flex; width: 100% }
  .lane-picker > button { flex: 1; min-height: 2.5rem }
  .lanes { grid-template-columns: minmax(0, 1fr) }
  .lane:not(.is-chosen) { display: none }
}
