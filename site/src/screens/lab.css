.settings { display: grid; grid-template-columns: repeat(auto-fit, minmax(min(22rem, 100%), 1fr)); gap: 2rem 2.5rem; align-items: start }

.lab-weeks { padding: 0; list-style: none }
.lab-weeks li { margin: 0 }
.lab-weeks li.closed { background: var(--muted) }

.date { font-weight: 500; white-space: nowrap }
.past .date, .weekday, .no-limit { color: var(--muted-foreground) }
.no-limit { font-size: 0.92em }
[aria-current] .date { justify-self: start; margin-inline-start: -0.3rem; padding-inline: 0.3rem; border-radius: 1rem; background: var(--foreground); color: var(--background) }

@media (min-width: 48rem) {
  .lab-weeks { display: grid; grid-template-columns: repeat(7, minmax(0, 1fr)); gap: 4px }
  .lab-weeks li { display: grid; grid-template-columns: minmax(0, 1fr); align-content: start; gap: 0.2rem; min-height: 5rem; padding: 0.4rem 0.5rem; border: 1px solid var(--border); border-radius: 8px }
  .weekday { margin-bottom: -0.6rem; padding-inline: 0.5rem; font-size: 0.85em }
}

/* Seven columns leave a phone no room for codes, so there each night has a row. */
@media (max-width: 47.99rem) {
  .lab-weeks li { display: grid; grid-template-columns: 6.2rem minmax(0, 1fr); align-items: baseline; gap: 0.3rem 0.5rem; padding: 0.45rem 0.4rem; border-top: 1px solid var(--border) }
  .lab-weeks li:nth-child(7n + 1) { border-top: 2px solid var(--muted-foreground) }
  .lab-weeks :global(.guests) { grid-column: 2 }
}
