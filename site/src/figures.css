.margin { font-size: .8125rem; line-height: 1.2 }
.margin b { display: block; font-size: 2rem; font-variant-numeric: tabular-nums; letter-spacing: -.02em }

.tally { display: grid; gap: .625rem }
.bar { position: relative; margin-top: .25rem }
.bar > .mark { position: absolute; inset-block: -.3125rem; width: 2px; translate: -1px; background: var(--foreground) }
.key.mark::before { width: 2px; height: .875rem; background: var(--foreground) }
