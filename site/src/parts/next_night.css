.next-night { display: flex; flex-wrap: wrap; align-items: center; gap: 0.6rem 0.75rem; padding: 0.8rem 1rem; border-radius: var(--radius); background: var(--selected) }
.next-night.needs-care { background: var(--warning-soft) }
.next-night > :global(.letter) { font-size: 1.3em }
.next-night :global(button:not(.primary)) { background: var(--card); box-shadow: 0 0 0 1px var(--border) }

.words { display: grid; flex: 1 1 13rem; min-width: 0; overflow-wrap: anywhere }
.words span { color: var(--muted-foreground) }
