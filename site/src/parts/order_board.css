.board { margin: 0; padding: 0; list-style: none; border: 1px solid var(--border); border-radius: var(--radius); background: var(--card) }

.order { display: flex; flex-wrap: wrap; align-items: center; gap: 0.6rem 1rem; margin: 0; padding: 0.75rem 1rem }
.order + .order { border-top: 1px solid var(--border) }
.order-name { width: 3.9rem; color: var(--muted-foreground); white-space: nowrap }

.seats { display: flex; flex: 1 1 17rem; flex-wrap: wrap; gap: 0.5rem }

.seat {
  display: grid;
  align-content: center;
  gap: 0.3rem;
  min-width: 5.6rem;
  min-height: 2.9rem;
  padding: 0.3rem 0.6rem;
  border: 1px solid var(--border);
  border-radius: 8px;
  background: var(--muted);
  color: inherit;
  text-decoration: none;
}

a.seat:hover { border-color: var(--ring) }

.seat.open { border: 1px dashed var(--input); background: none; color: var(--muted-foreground); font-size: 0.9em; text-align: center }
.seat.next { border-color: var(--ring); background: var(--selected); color: var(--primary-text); font-weight: 600 }

.seat-code { display: flex; align-items: center; justify-content: space-between; gap: 0.4rem; font-weight: 600 }
.seat-code :global(svg) { width: 0.8em; height: 0.8em; color: var(--muted-foreground) }

.pips { display: flex; gap: 2px }
.pip { flex: 1; height: 5px; border-radius: 3px; background: color-mix(in oklab, var(--input) 30%, transparent) }
.pip.done { background: oklch(0.68 0.15 var(--hue)) }
