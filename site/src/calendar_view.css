.calendar {
  display: grid; grid-template-columns: repeat(7, minmax(0, 1fr)); gap: 1px; margin: 1.25rem 0 .75rem; padding: 0; overflow: hidden;
  border: 1px solid var(--border); border-radius: var(--radius); background: var(--border); list-style: none;
}
.calendar li { display: flex; flex-direction: column; min-height: 5rem; margin: 0; background: var(--card) }
.calendar .today { background: var(--today) }
.date { margin: 0; padding: .375rem .5rem 0; color: var(--muted-foreground); font-size: .75rem; font-weight: 600 }
.today .date { color: var(--primary-text) }

@media (width < 52rem) {
  .calendar { grid-template-columns: minmax(0, 1fr) }
  .calendar li { flex-direction: row; min-height: 0 }
  .date { flex: 0 0 6rem; padding: .75rem .5rem }
}
