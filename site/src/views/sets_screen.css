h2 { flex: 1 }
.spelling { color: var(--bark) }
.pins { display: flex; align-items: center; gap: 0.25rem; margin-block-end: 0.35rem }
.pins small, li > div { flex: 1 }
.pin { color: var(--muted-foreground) }
.pin[aria-pressed="true"] { background: var(--primary); color: var(--primary-foreground) }

@media print {
  .aside, .badge, .kept, .pins { display: none }
}
