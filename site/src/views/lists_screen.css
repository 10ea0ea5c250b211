.sides { display: grid; grid-template-columns: repeat(auto-fit, minmax(min(22rem, 100%), 1fr)); align-items: start; gap: 1.25rem }
.editor { height: max(20rem, 100dvh - 19rem); max-height: none; field-sizing: fixed }
.stack { --gap: 0.75rem; min-width: 0 }
.problems { margin: 0; padding: 0; list-style: none }
.confirmed p { margin: 0 }
.entries { display: flex; flex-wrap: wrap; gap: 0.3rem; margin-block: 0 0.5rem }
.entry { padding: 0.05rem 0.5rem; border-radius: 6px; background: var(--paper); font-family: var(--font-serif); font-size: 1.05rem; overflow-wrap: anywhere }
.entry small { color: var(--muted-foreground); font-family: var(--font-sans); font-size: 0.7rem }
.kind-phrase { background: var(--tint) }

@media (width >= 52rem) {
  .stack { max-height: max(22rem, 100dvh - 16.9rem); overflow-y: auto }
}
