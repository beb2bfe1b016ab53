.code-field { display: grid; grid-template-columns: minmax(0, 1fr); gap: 0.4rem }

[role="listbox"] { max-height: 10rem; overflow-y: auto; margin: 0; padding: 0.25rem; border: 1px solid var(--border); border-radius: var(--radius); list-style: none }
[role="option"] { margin: 0; padding: 0.3rem 0.5rem; border-radius: calc(var(--radius) - 3px); cursor: pointer; overflow-wrap: anywhere }
[role="option"] small { margin-inline-start: 0.3rem }
[role="option"]:hover { background: var(--muted) }
[role="option"][aria-selected="true"] { background: var(--selected); outline: 1px solid var(--primary) }
