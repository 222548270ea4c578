.day { display: flex; flex-direction: column; gap: .25rem; flex: 1; min-width: 0; padding: .375rem; white-space: normal }
.day.off { background: var(--resting) }
.day.past .job-chip { filter: saturate(.35) }
.day-note { margin: 0; font-size: .75rem; color: var(--muted-foreground); overflow-wrap: anywhere }
.day-foot { display: flex; align-items: center; gap: .25rem; min-height: 1.875rem; margin-top: auto }

.room { display: flex; flex: 1; flex-wrap: wrap; align-items: center; gap: .125rem .25rem; padding-inline: .125rem; font-size: .75rem; color: var(--muted-foreground) }
.room.full { --fill: var(--full); color: var(--foreground); font-weight: 600 }
.room.over { --fill: var(--over); color: var(--over) }
.meter { flex-basis: 100%; height: 4px; border-radius: 2px; background: var(--border); overflow: hidden }
.meter > span { display: block; height: 100%; background: var(--fill, var(--primary)) }

.job-chip {
  --tone: var(--talking);
  display: grid; gap: .125rem; padding: .3rem .45rem; border: 1px solid transparent; border-radius: .45rem;
  background: color-mix(in oklab, var(--tone) 15%, var(--card));
  color: var(--foreground); font-size: .8125rem; line-height: 1.25; text-decoration: none;
}
.job-chip.singing { --tone: var(--singing) }
.job-chip.is-own { --tone: var(--own-work) }
.job-chip.is-blocked { --tone: var(--over) }
.job-chip:is(.is-waiting, .is-blocked) { border: 1px dashed var(--tone); background: var(--card) }
a.job-chip:hover { border: 1px solid var(--tone) }
.job-title { font-weight: 550; overflow-wrap: anywhere }
.job-meta { display: flex; align-items: center; gap: .25rem; min-width: 0; font-size: .75rem; color: var(--tone) }
.job-from { font-size: .75rem; color: var(--muted-foreground) }
.job-meta > span, .job-from { flex: 1; overflow: hidden; text-overflow: ellipsis; white-space: nowrap }

.legend { display: flex; flex-wrap: wrap; gap: .25rem 1.25rem; max-width: none; font-size: .8125rem; color: var(--muted-foreground) }
.legend > span { display: flex; align-items: center; gap: .375rem }
.legend .job-chip { width: 1rem; height: 1rem; padding: 0; border-color: var(--tone); border-radius: .25rem }
