.rounds { padding: 0; list-style: none }
.round { display: grid; margin: 0 }
.round-name small { color: var(--muted-foreground) }
.round .legend { padding-bottom: .5rem }
.round + .round > p { background: color-mix(in srgb, var(--rewashed) 16%, transparent) }
.round > p { max-width: none; padding-inline: .75rem }
.round:first-child > p { padding-inline: 0 }
.round .bar { height: 1.5rem }
.funnel { width: 100%; height: 2.5rem; fill: color-mix(in srgb, var(--rewashed) 16%, transparent) }
