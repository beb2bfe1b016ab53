.jobs { padding: 0; list-style: none; border: 1px solid var(--border); border-radius: var(--radius); background: var(--card) }
.jobs li { display: flex; flex-wrap: wrap; align-items: center; gap: 0.5rem 0.75rem; margin: 0; padding: 0.65rem 0.85rem }
.jobs li + li { border-top: 1px solid var(--border) }
.jobs li > :global(.letter) { font-size: 1.05em }
.jobs .row { --gap: 0.35rem }

.words { display: grid; flex: 1 1 10rem; min-width: 0; overflow-wrap: anywhere }
.words a { font-weight: 600 }
.words small:not(.danger) { color: var(--muted-foreground) }
