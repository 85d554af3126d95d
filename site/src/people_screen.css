.columns { align-items: start }
.changes { display: flex }
.hint { overflow-wrap: anywhere }

/* The table's own "wrap" does nothing in one long list. */
.address { padding-block: .25rem; white-space: normal; overflow-wrap: anywhere }
