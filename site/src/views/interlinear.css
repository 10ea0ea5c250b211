.interlinear { display: flex; flex-wrap: wrap; gap: 0.75rem 0.6rem; scroll-margin: 4rem }
.stretch { display: grid; align-content: start; gap: 0.25rem; min-width: 0 }

.written {
  border-block-end: 2px solid var(--border);
  font-family: var(--font-serif);
  font-size: clamp(1.5rem, 2.4vw, 2rem);
  line-height: 1.35;
  overflow-wrap: anywhere;
}

.stretch:has(.deciding) .written { border-color: var(--primary) }
.untaught .written { border-color: var(--untaught); color: var(--untaught) }

.gloss { max-width: 12rem; color: var(--muted-foreground); font-size: 0.8rem }
.untaught .gloss { color: var(--untaught) }

.taught {
  display: inline-block;
  min-width: 1.5em;
  padding-inline: 0.25em;
  border-radius: 1em;
  background: var(--muted);
  color: var(--foreground);
  font-size: 0.72rem;
  font-weight: 600;
  text-align: center;
}

.deciding { background: var(--primary); color: var(--primary-foreground) }

.word { display: inline; min-height: 0; padding: 0; border-radius: 4px; color: inherit; font: inherit; user-select: text }
.word:hover, .word[aria-expanded="true"] { background: var(--tint) }
.untaught .word:is(:hover, [aria-expanded="true"]) { background: var(--untaught-tint) }
.alike { text-decoration: underline dotted var(--bark) 2px; text-underline-offset: 0.14em }
.read-as { color: var(--bark); font-size: 0.8rem; font-weight: 600 }
