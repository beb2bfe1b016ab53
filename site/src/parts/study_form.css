.pair { display: grid; grid-template-columns: 1fr 1fr; gap: 1rem; align-items: start }

.field { display: grid; grid-template-columns: minmax(0, 1fr); gap: 0.35rem }
.field b { font-weight: 500 }
.field small { color: var(--muted-foreground) }

.preview { --gap: 0.6rem; padding: 0.85rem 1rem; border-radius: var(--radius); background: var(--muted) }
.preview p { margin: 0; font-weight: 500 }
.preview .row { gap: 0.5rem 1rem }
