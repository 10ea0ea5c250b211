h2 { flex: 1 }
.spelling { color: var(--bark) }
.pins { display: flex; align-items: center; gap: 0.25rem; margin-block-end: 0.35rem }
.pins small, li > div { flex: 1 }
.pin { color: var(--muted-foreground) }
.pin[aria-pressed="true"] { background: var(--primary); color: var(--primary-foreground) }
.sheet li { gap: 0 0.15rem }
li button:not(.icon) { padding-inline: 0.4rem }

/* On a phone, the buttons would leave little room beside the sentence. */
@media screen and (width < 30rem) {
  li { flex-wrap: wrap }
  li > div { flex-basis: 100% }
}

@media print {
  .aside, .badge, .kept, .pins { display: none }
}
