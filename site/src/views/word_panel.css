.word-panel { display: grid; grid-template-columns: minmax(0, 1fr); gap: 0.6rem; padding: 0.75rem 1rem; border-radius: var(--radius); background: var(--paper) }
p { margin: 0 }
.samoan { font-weight: 600 }
.candidate { display: flex; flex-wrap: wrap; align-items: center; justify-content: space-between; gap: 0.25rem 1rem }
.row { --gap: 0.35rem }
details { padding: 0; border: 0 }
summary { padding: 0; color: var(--primary-text) }
form { margin-block-start: 0.5rem }
form > :is(select, input) { flex: 1 1 8rem; width: auto; min-width: 0 }
form > * { align-self: center }
button.small { border: 1px solid var(--border); background: var(--card) }
button.small:hover { border-color: var(--primary) }
