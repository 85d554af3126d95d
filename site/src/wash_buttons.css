/* These have a line to themselves, where neither end moves when "Run again" goes. */
.endings { display: flex; flex-basis: 100%; flex-wrap: wrap; justify-content: end; gap: .5rem }
.put-back { margin-inline-end: auto }
