p { margin: 0 }
.verdict {
  --tone: var(--over);
  display: flex; flex-wrap: wrap; align-items: center; gap: .5rem .625rem; padding: .625rem .75rem;
  border-radius: var(--radius); background: color-mix(in oklab, var(--tone) 9%, var(--card)); color: var(--tone);
}
.verdict.fits { --tone: var(--fits) }
.verdict.awaited { --tone: var(--muted-foreground) }
.verdict p { display: grid; flex: 1 1 13rem }
.verdict :global(.row) { color: var(--foreground) }
.verdict :global(button:not(.primary)) { background: var(--card); color: var(--foreground); box-shadow: inset 0 0 0 1px var(--border) }
.verdict b { font-weight: 600 }
.verdict p > span { color: var(--foreground) }

.fit-list { display: grid; gap: .375rem; margin: 0; padding: 0; list-style: none }
/* In a form, a year of dates would push the buttons out of sight. */
:global(form) .fit-list { max-height: 22rem; overflow-y: auto }
.fit-list li { display: flex; flex-wrap: wrap; justify-content: space-between; gap: 0 .75rem; margin: 0; color: var(--over) }
.fit-list .fits { color: var(--fits) }
.fit-list b { color: var(--foreground); font-weight: 600 }

.fit-diagram { display: grid; grid-template-columns: repeat(5, minmax(0, 1fr)); gap: .25rem }
.fit-day { display: grid; justify-items: center; gap: .125rem; padding: .375rem 0; border-radius: .5rem; color: var(--muted-foreground) }
.fit-day b { font-size: .875rem; font-weight: 600; white-space: nowrap }
.fit-day.chosen { background: var(--today); color: var(--primary-text) }
.fit-day.off { background: var(--resting) }
.bars { display: flex; flex-direction: column; justify-content: end; width: 55%; height: 4rem; border-bottom: 1px solid var(--border) }
.bars i { border-radius: 3px; background: var(--faded) }
.bars .added { background: var(--primary) }

.stretch {
  display: flex; justify-content: space-between; gap: .375rem; padding: .2rem .6rem; border-radius: 1rem;
  background: var(--muted); font-size: .8125rem; white-space: nowrap;
}
.stretch.over { background: var(--over); color: var(--background) }
