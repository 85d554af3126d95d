.forecast { display: flex; flex-wrap: wrap; justify-content: space-between; gap: .25rem 1rem }
