h2 { flex: 1 }
.spelling { color: var(--bark) }

@media print {
  .aside, .badge { display: none }
}
