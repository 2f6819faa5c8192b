.steps { display: grid; grid-template-columns: minmax(0, 1fr); gap: 0.5rem; outline: none }
.adders { display: flex; flex-wrap: wrap; gap: 0.5rem }
.adders button { flex: 1 1 7rem }
