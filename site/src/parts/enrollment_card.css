.enrollment { display: grid; grid-template-columns: minmax(0, 1fr); gap: 0.75rem; padding: 1rem }
.enrollment > * { margin: 0 }

.top { display: flex; align-items: start; gap: 0.5rem }
.top hgroup { flex: 1; min-width: 0 }
.top h3 a { color: inherit; text-decoration: none }
.top h3 a:hover { text-decoration: underline }

.steps { display: grid; gap: 2px; padding: 0; list-style: none }
.steps li { display: flex; flex-wrap: wrap; justify-content: end; align-items: center; gap: 0.2rem 0.5rem; margin: 0 -0.4rem; padding: 0.3rem 0.4rem; border-radius: 8px }
.steps li.next { background: var(--selected) }
.steps .name { flex: 1; min-width: 3rem; overflow-wrap: anywhere }
.steps b { color: var(--primary-text); font-weight: 600; white-space: nowrap }

.done { display: flex; align-items: center; gap: 0.25rem; color: var(--success); white-space: nowrap }
