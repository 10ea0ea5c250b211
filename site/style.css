@import "stet/look";

@palette { color: #0e6b66; gray: warm }

:root {
  --radius: 10px;
  --font-serif: "Charis SIL", "Gentium Plus", "Noto Serif", Cambria, "Times New Roman", serif;
  --font-heading: var(--font-serif);
  --paper: light-dark(#f8f3ea, #171412);
  --bark: light-dark(#8a4423, #dd9a6e);
  --tint: color-mix(in oklab, var(--primary) 9%, var(--card));
  --untaught: light-dark(#a4231c, #ffa79e);
  --untaught-tint: light-dark(#fde5e1, #48201c);
}

:root, body { background: var(--paper) }

/* A row of triangles runs along the top, after the borders on siapo, Samoan bark cloth. */
body::before {
  content: "";
  display: block;
  height: 14px;
  border-block: 2px solid var(--bark);
  background: conic-gradient(from 135deg at 50% 0, var(--bark) 90deg, transparent 0) 0 0 / 20px 10px;
}

.page { max-width: 80rem; margin-inline: auto; padding: 1rem clamp(0.75rem, 3vw, 2rem) 2rem }

.masthead { display: flex; flex-wrap: wrap; align-items: center; justify-content: space-between; gap: 0.75rem; margin-block-end: 0.75rem }
.masthead h1 { font-size: 1.75rem; line-height: 1.15 }
.masthead p { margin: 0; color: var(--muted-foreground); font-size: 0.875rem }

.samoan { font-family: var(--font-serif); font-size: 1.2rem; white-space: pre-wrap; overflow-wrap: anywhere }
mark { padding-inline: 0.1em; border-radius: 3px; background: var(--untaught-tint); color: var(--untaught) }

.toolbar { --gap: 0.25rem }
.toasts { --toasts-inset: auto auto 1rem 1rem }
