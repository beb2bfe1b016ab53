.calendar { display: grid; grid-template-columns: minmax(0, 1fr); gap: 0.6rem }

.days { display: grid; grid-template-columns: repeat(7, minmax(0, 1fr)); gap: 4px }
.weekday { padding-inline: 0.45rem; color: var(--muted-foreground); font-size: 0.85em }

.day {
  display: flex;
  flex-direction: column;
  align-items: stretch;
  justify-content: space-between;
  gap: 0.15rem;
  min-width: 0;
  min-height: 3.9rem;
  padding: 0.3rem 0.4rem;
  border-radius: 8px;
  background: var(--muted);
  color: var(--muted-foreground);
  text-align: start;
  opacity: 1;
  cursor: default;
}

.day.past { background: none; box-shadow: inset 0 0 0 1px var(--secondary) }
.day.free, .swatch.free { background: var(--success-soft); color: var(--success); box-shadow: inset 0 0 0 1px color-mix(in oklab, var(--success-mark) 28%, transparent) }
.day.free { font-weight: 600; cursor: pointer }
.day.free:hover { box-shadow: inset 0 0 0 2px var(--success-mark) }
.day.resting, .swatch.resting { background: repeating-linear-gradient(135deg, var(--accent) 0 2px, var(--muted) 2px 8px) }
.day.booked, .swatch.booked { background: var(--primary); color: var(--primary-foreground); font-weight: 600 }

.day .number { align-self: start; white-space: nowrap }
.day[aria-current] .number { margin-inline-start: -0.1rem; padding-inline: 0.4rem; border-radius: 1rem; background: var(--foreground); color: var(--background) }

.mark { font-size: 0.82em; font-weight: 500; line-height: 1.1 }

.night { display: flex; align-items: center; gap: 0.25rem; color: var(--foreground); font-size: 0.82em; font-weight: 500 }
.booked .night { color: inherit }
.night .title { overflow: hidden; text-overflow: ellipsis; white-space: nowrap }
.night.spoiled { color: var(--destructive); text-decoration: line-through }
.night.spoiled :global(.letter) { background: var(--destructive-soft); color: inherit }

.key { color: var(--muted-foreground); font-size: 0.9em }
.swatch { width: 1.1rem; height: 1.1rem; border-radius: 4px }

.reason { min-height: 1.5em; margin: 0 }

@media (max-width: 640px) {
  .day { min-height: 3.2rem; padding: 0.2rem 0.25rem; font-size: 0.85em }
  .weekday { padding-inline: 0.25rem }
  .night .title { display: none }
  .mark { margin-inline: -0.15rem; font-size: 0.68rem; text-align: center }
}
