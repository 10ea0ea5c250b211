.strip {
  display: grid;
  grid-auto-flow: column;
  grid-auto-columns: minmax(8.5rem, 1fr);
  gap: 0.5rem;
  overflow-x: auto;
  padding: 2px;
  margin-block-end: 1rem;
}

.tile {
  display: grid;
  grid-template-columns: minmax(0, 1fr);
  align-content: start;
  gap: 0.1rem;
  padding: 0.6rem;
  border: 1px solid var(--border);
  border-radius: var(--radius);
  background: var(--card);
  text-align: start;
}

.tile:hover { border-color: var(--primary) }
.tile[aria-pressed="true"] { border-color: var(--primary); background: var(--tint); box-shadow: 0 0 0 1px var(--primary) }
.tile > small { color: var(--muted-foreground); font-size: 0.7rem; letter-spacing: 0.06em; text-transform: uppercase }
.tile strong { overflow: hidden; font-size: 0.875rem; text-overflow: ellipsis; white-space: nowrap }
.waiting { color: var(--muted-foreground); font-size: 0.8rem }

.fill { display: flex; align-items: center; gap: 0.5rem; font-variant-numeric: tabular-nums }
.bar { flex: 1; height: 0.375rem; overflow: hidden; border-radius: 1rem; background: var(--border) }
.bar span { display: block; height: 100%; background: var(--primary); transition: width 0.3s }
.full .bar span { background: var(--bark) }

.review { display: grid; grid-template-columns: minmax(18rem, 2fr) minmax(0, 3fr); align-items: start; gap: 1.25rem }
.queue { display: grid; gap: 0.5rem; min-width: 0 }
.using { margin: 0 }
.using button { float: inline-end; margin-block-start: 0.3rem }
.queue input { width: 100% }

ol {
  max-height: max(24rem, 100dvh - 21rem);
  margin: 0;
  padding: 0;
  overflow-y: auto;
  border: 1px solid var(--border);
  border-radius: var(--radius);
  background: var(--card);
  list-style: none;
}

.offer {
  display: flex;
  justify-content: space-between;
  gap: 0.75rem;
  width: 100%;
  padding: 0.65rem 0.9rem;
  border-block-end: 1px solid var(--border);
  border-radius: 0;
  outline-offset: -2px;
  text-align: start;
}

.offer:hover { background: var(--muted) }
.offer[aria-current="true"] { background: var(--tint); box-shadow: inset 3px 0 var(--primary) }
.text { display: grid; min-width: 0; align-content: start }
.verdict { display: grid; flex: none; align-content: start; justify-items: end; gap: 0.25rem }
.swap-offer { text-align: end }
.swap-offer b { display: block; color: var(--bark) }

@media (width < 52rem) {
  .review { grid-template-columns: minmax(0, 1fr) }
  .queue { order: 1 }
}
