.samoan-field { display: grid; grid-template-columns: minmax(0, 1fr); gap: 0.35rem }
.above { display: flex; flex-wrap: wrap; align-items: end; justify-content: space-between; gap: 0.35rem }
.marks { display: flex; gap: 0.2rem }
.marks button { min-width: 2rem; padding: 0; font-family: var(--font-serif); font-size: 1.1rem }
textarea { width: 100%; font-family: var(--font-serif); font-size: 1.1rem; line-height: 1.5 }
