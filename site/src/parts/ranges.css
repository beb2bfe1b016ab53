.pair { display: grid; grid-template-columns: repeat(auto-fit, minmax(9rem, 1fr)); gap: 1rem }

.ranges { max-height: 15rem; overflow-y: auto; padding: 0; list-style: none; border: 1px solid var(--border); border-radius: var(--radius); background: var(--card) }
.ranges:empty { display: none }

li { display: flex; align-items: center; gap: 0.5rem; margin: 0; padding: 0.45rem 0.5rem 0.45rem 0.85rem }
li + li { border-top: 1px solid var(--border) }

.words { display: grid; flex: 1; min-width: 0; overflow-wrap: anywhere }
.words b { font-weight: 600 }
.words small { color: var(--muted-foreground) }
