@import "stet/look";

@palette { color: #0e6b66; gray: warm }

:root {
  --radius: 10px;
  --font-serif: "Charis SIL", "Gentium Plus", "Noto Serif", Cambria, "Times New Roman", serif;
  --font-heading: var(--font-serif);
  --paper: light-dark(#f8f3ea, #171412);
  --bark: light-dark(#8a4423, #dd9a6e);
  --tint: color-mix(in oklab, var(--primary) 9%, var(--card));
  --untaught: light-dark(#a4231c, #ffa79e);
  --untaught-tint: light-dark(#fde5e1, #48201c);
}

:root, body { background: var(--paper) }

/* A row of triangles runs along the top, after the borders on siapo, Samoan bark cloth. */
body::before {
  content: "";
  display: block;
  height: 14px;
  border-block: 2px solid var(--bark);
  background: conic-gradient(from 135deg at 50% 0, var(--bark) 90deg, transparent 0) 0 0 / 20px 10px;
}

.page { max-width: 80rem; margin-inline: auto; padding: 1rem clamp(0.75rem, 3vw, 2rem) 2rem }

.masthead { display: flex; flex-wrap: wrap; align-items: center; justify-content: space-between; gap: 0.75rem; margin-block-end: 0.75rem }
.masthead h1 { font-size: 1.75rem; line-height: 1.15 }
.masthead p { margin: 0; color: var(--muted-foreground); font-size: 0.875rem }

.samoan { font-family: var(--font-serif); font-size: 1.2rem; white-space: pre-wrap; overflow-wrap: anywhere }
mark { padding-inline: 0.1em; border-radius: 3px; background: var(--untaught-tint); color: var(--untaught) }

.toasts { --toasts-inset: auto auto 1rem 1rem }

[role="tablist"] { flex-wrap: wrap; row-gap: 0; margin-block-end: 1rem }
[role="tabpanel"] { padding: 0 }
.count { padding-inline: 0.45em; border-radius: 1em; background: color-mix(in oklab, var(--bark) 14%, transparent); font-size: 0.75rem; font-variant-numeric: tabular-nums }
.lead { max-width: 52rem; margin-block: 0 1rem; color: var(--muted-foreground) }
dialog:not(.confirm) { width: min(40rem, 100vw - 1.5rem) }
dialog h2:focus { outline: none }
dialog form > p { margin: 0 }

/* A sheet is a titled list of sentences or words. */
.sheets { display: grid; grid-template-columns: repeat(auto-fill, minmax(min(24rem, 100%), 1fr)); align-items: start; gap: 1rem }
.sheet { padding: 0.85rem 1.1rem 0.5rem; border: 1px solid var(--border); border-radius: var(--radius); background: var(--card) }
.sheet > header { display: flex; align-items: center; justify-content: space-between; gap: 0.5rem; margin-block-end: 0.5rem }
.sheet h2 { margin: 0; font-family: var(--font-serif); font-size: 1.25rem; overflow-wrap: anywhere }
.sheet :is(ul, ol) { margin: 0; padding: 0; list-style: none }
.sheet li { display: flex; align-items: start; justify-content: space-between; gap: 0.5rem; margin: 0; padding-block: 0.5rem; border-block-start: 1px solid var(--border) }
.sheet li > div { display: grid; min-width: 0; overflow-wrap: anywhere }
.sheet button { flex: none }
.note { white-space: pre-wrap }

main { position: relative }
.sample { margin-block: 0 0.5rem; color: var(--muted-foreground) }
.empty { margin-block: 1rem }
.empty :is(h2, p) { margin: 0 }

@media (width >= 68rem) {
  .sample { position: absolute; z-index: 1; inset: 0.5rem 0 auto auto }
}

.controls { display: flex; flex-wrap: wrap; align-items: center; justify-content: space-between; gap: 0.75rem; margin-block-end: 1rem }
.target { display: flex; align-items: center; gap: 0.5rem }
.target input { width: 4.5rem }
.controls + .alert { margin-block-end: 1rem }

@media print {
  :root, body { background: none }
  body::before, .masthead, .sample, .controls, [role="tablist"], .sheet button { display: none }
  .sheets { display: block }
  .sheet { margin-block-end: 1rem; border: 0; break-inside: avoid }
}
