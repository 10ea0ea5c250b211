.swap { display: grid; gap: 0.65rem; padding-block-start: 0.85rem; border-block-start: 1px solid var(--border) }
.swap:focus { outline: none }
h2, h3 { margin: 0; font-family: var(--font-sans); font-size: 0.875rem; letter-spacing: 0 }
p { margin: 0; overflow-wrap: anywhere }
.outgoing { display: flex; flex-wrap: wrap; align-items: baseline; gap: 0 0.6rem }

.effects { display: grid; grid-template-columns: repeat(auto-fill, minmax(min(15rem, 100%), 1fr)); gap: 0.1rem 1rem; margin: 0; padding: 0; list-style: none }
.effects li { margin: 0 }
:is(.effects, .losing) .samoan { margin-inline-end: 0.2rem; font-size: 1.1rem }
.last { grid-column: 1 / -1 }
.last, .losing { padding: 0.15rem 0.5rem; border-radius: 6px; background: var(--untaught-tint); color: var(--untaught) }
:is(.last, .losing) strong { display: inline-flex; align-items: center; gap: 0.3rem; margin-inline-start: 0.4rem; font-size: 0.875rem; vertical-align: middle }

.link { justify-self: start }
.choices { display: grid; gap: 0.15rem }
.choices h3 { margin-block: 0.25rem }
.choices button { display: flex; align-items: baseline; justify-content: space-between; gap: 0.75rem; padding: 0.2rem 0.6rem; border-radius: 6px; text-align: start }
.choices button:hover { background: var(--muted) }
.choices button[aria-pressed="true"] { background: var(--tint); box-shadow: inset 3px 0 var(--primary) }
.choices small { flex: none; font-variant-numeric: tabular-nums }
