.guests { display: flex; flex-wrap: wrap; gap: 0.35rem 0.7rem }
.guests a { display: flex; align-items: center; gap: 0.3rem; color: inherit; font-size: 0.92em; text-decoration: none; overflow-wrap: anywhere }
.guests a:hover { color: var(--primary-text) }

.bed-count { display: flex; flex-wrap: wrap; align-items: baseline; gap: 0 0.4rem; color: var(--muted-foreground); font-size: 0.92em; overflow-wrap: anywhere }
.bed-count b { font-weight: 600; white-space: nowrap }
.bed-count b.full { color: var(--foreground) }
.bed-count b.over { color: var(--destructive) }
