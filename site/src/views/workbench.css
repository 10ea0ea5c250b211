.workbench {
  display: grid;
  grid-template-columns: minmax(0, 1fr);
  gap: 0.75rem;
  padding: 1rem clamp(1rem, 2vw, 1.5rem) 1.25rem;
  border: 1px solid var(--border);
  border-radius: var(--radius);
  background: var(--card);
  box-shadow: 0 6px 24px -12px rgb(60 30 10 / 25%);
}

header { display: flex; align-items: center; gap: 0.25rem }
.credit { flex: 1 }
p { margin: 0; overflow-wrap: anywhere }
.english { font-family: var(--font-serif); font-size: 1.15rem; font-style: italic }

.placing, .points { display: grid; gap: 0.65rem; padding-block-start: 0.85rem; border-block-start: 1px solid var(--border) }

.lessons { display: grid; grid-template-columns: repeat(auto-fit, minmax(3.9rem, 1fr)); gap: 0.3rem }

.lessons button {
  display: grid;
  justify-items: center;
  gap: 0;
  padding: 0.3rem 0.2rem;
  border: 1px solid color-mix(in oklab, var(--primary) 40%, var(--border));
  border-radius: 6px;
  color: var(--primary-text);
  line-height: 1.25;
}

.lessons small { color: inherit; font-size: 0.72rem; white-space: nowrap }
.lessons button.full:enabled { border-style: dashed }
.lessons button:enabled:hover { background: var(--tint) }
.lessons button:disabled { border-color: var(--border); background: var(--muted); color: var(--muted-foreground); opacity: 1 }
.lessons button.early { background: repeating-linear-gradient(135deg, transparent 0 5px, var(--muted) 5px 10px) }
.lessons button:enabled[aria-pressed="true"] { background: color-mix(in oklab, var(--primary) 18%, var(--card)); box-shadow: 0 0 0 2px var(--primary) }

.points h2 { margin: 0; font-family: var(--font-sans); font-size: 0.875rem; letter-spacing: 0 }
.points ul { display: grid; grid-template-columns: repeat(auto-fill, minmax(15rem, 1fr)); gap: 0.1rem 1rem; margin: 0; padding: 0; list-style: none }
.points b { display: inline-block; min-width: 1.6rem; color: var(--bark); font-variant-numeric: tabular-nums }
.samoan { font-size: 1.1rem }
.points .samoan { margin-inline-end: 0.2rem }
