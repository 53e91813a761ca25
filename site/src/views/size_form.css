.size, label { display: flex; flex-flow: row wrap; align-items: center; gap: 0.5rem 0.75rem }
input { width: 5.5rem }
p { flex-basis: 100%; margin: 0; overflow-wrap: anywhere }
