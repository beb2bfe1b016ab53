.advice { color: var(--muted-foreground) }

.suggestion { display: grid; justify-items: start; gap: 0.5rem; padding: 0.75rem; border-radius: var(--radius); background: var(--warning-soft) }
.suggestion button { background: var(--card); box-shadow: 0 0 0 1px var(--border) }

figure { display: grid; gap: 0.4rem; margin-inline: 0 }
figcaption { margin-top: 0.2rem; color: var(--muted-foreground); font-size: 0.9em }

.night-bar { display: grid; grid-template-columns: 3.6rem minmax(0, 1fr); align-items: center }

.shares { display: flex; gap: 2px; overflow: hidden; border-radius: 6px }
.shares span { flex-basis: 0; min-width: 0; overflow: hidden; background: var(--tint); color: var(--ink); font-size: 0.85em; line-height: 2.2; text-align: center; white-space: nowrap }
