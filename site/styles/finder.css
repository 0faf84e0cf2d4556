.finder form { display: flex; flex-flow: row wrap; align-items: end; gap: 0.5rem 0.75rem; max-width: none }
.finder label { width: 7.5rem; margin: 0 }
