.mending { margin-block-end: 1rem }
p { margin: 0 }

@media print {
  .mending { display: none }
}
