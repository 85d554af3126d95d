.changes { display: flex }
.hint { overflow-wrap: anywhere }
