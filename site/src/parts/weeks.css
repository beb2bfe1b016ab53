.row { --gap: 0.25rem }
.span { font-weight: 600 }
