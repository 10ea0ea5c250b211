h2 { flex: 1 }
.spelling { color: var(--bark) }

@media print {
  .aside, .badge, .kept { display: none }
}
