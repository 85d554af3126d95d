.columns { align-items: start }
.whereabouts { flex: 1; max-width: none }
.outlook { display: flex; align-items: start; justify-content: space-between; gap: 1rem }
aside, .reruns { overflow-wrap: anywhere }
.notes { --gap: .25rem }
.batch-links { display: flex; flex-wrap: wrap; align-items: center; gap: .5rem; max-width: none; padding: 0; list-style: none }
.batch-links li { margin: 0 }
