.handover { display: flex; flex-wrap: wrap; gap: 0.6rem 2rem; margin: 0; padding: 0.8rem 1rem; border-radius: var(--radius); background: var(--selected) }
.handover dt { color: var(--muted-foreground); font-weight: 400 }
.handover dd { display: flex; flex-wrap: wrap; align-items: center; gap: 0.25rem 0.5rem; min-height: 1.6em; margin: 0; color: inherit; font-weight: 600 }
