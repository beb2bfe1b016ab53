.row h2 { margin: 0 }

.week-beds { display: grid; grid-template-columns: repeat(7, minmax(0, 1fr)); gap: 4px; text-align: center }
.week-beds div { padding-block: 0.5rem; border-radius: 8px; background: var(--muted) }
.week-beds dt { color: var(--muted-foreground); font-size: 0.85em; font-weight: 400 }
.week-beds dd { margin: 0; font-size: 1.15em; font-weight: 600 }
.week-beds small { font-size: 0.7rem; font-weight: 500 }

.days { display: grid; grid-template-columns: repeat(auto-fill, minmax(6rem, 1fr)); gap: 0.75rem }
.days input { width: 100% }
