.pasted { min-height: 8rem; max-height: 32dvh }
.preview { margin: 0; padding: 0.5rem 0.85rem; border-radius: var(--radius); background: var(--paper); list-style: none; overflow-wrap: anywhere }
.preview:not(:has(li)) { display: none }
