.tonight { display: flex; flex-wrap: wrap; align-items: center; gap: 1.25rem 2rem; margin-bottom: 2rem; padding: 1.75rem clamp(1rem, 3vw, 2rem) }
.tonight hgroup { flex: 1 1 13rem }
.tonight .head-count { margin-top: 0.75rem; color: var(--moon); font-weight: 600 }

.beds { display: grid; flex: 4 1 30rem; grid-template-columns: repeat(auto-fill, minmax(min(11.5rem, 100%), 1fr)); gap: 0.75rem }
.beds:empty { display: none }

.bed { display: grid; align-content: start; justify-items: start; gap: 0.45rem; padding: 0.85rem 1rem; border: 1px solid #ffffff26; border-radius: 12px; background: #2f2b66; color: inherit; text-decoration: none; overflow-wrap: anywhere }
.bed:hover { border-color: var(--moon) }
.bed small { color: var(--muted-foreground) }

.sleeper { display: flex; align-items: center; justify-content: space-between; width: 100%; font-size: 1.25em }
.sleeper :global(svg) { color: var(--moon) }
.under { display: flex; align-items: center; gap: 0.45rem }

.week { padding: 0; list-style: none }
.week li { display: grid; grid-template-columns: 5.4rem minmax(0, 1fr) auto; align-items: center; min-height: 2.75rem; margin: 0; padding-block: 0.4rem; border-top: 1px solid var(--border) }
.week :global(.bed-count) { max-width: 8rem; margin-inline-start: 0.6rem; justify-content: end; text-align: end }
