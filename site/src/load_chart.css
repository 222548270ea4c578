figure { margin: 0; overflow-x: auto }
.chart { position: relative; display: flex; gap: 4px; min-width: 40rem; height: 7rem; margin: 1.75rem 0 2rem; padding-inline-start: 3.75rem; border-bottom: 1px solid var(--border) }
.limit-line { position: absolute; inset-inline: 0; border-top: 1px dashed var(--muted-foreground) }
.limit-line span { position: absolute; bottom: 0; font-size: .75rem; font-weight: 600 }

.slot { --load: var(--primary); --carried: var(--faded); position: relative; display: flex; flex: 1; align-items: end }
.slot.over { --load: var(--over); --carried: color-mix(in oklab, var(--over) 35%, var(--card)); color: var(--over) }
.slot.off { background: var(--resting) }
.slot small { position: absolute; inset: 100% 0 auto; margin-top: .25rem; border-radius: 1rem; color: var(--muted-foreground); font-size: .75rem; text-align: center }
.slot.today small { background: var(--primary); color: var(--primary-foreground) }
.bar { position: relative; display: flex; flex: 1; align-items: end; border-radius: 4px 4px 0 0; background: var(--carried) }
.bar b { position: absolute; inset: auto 0 100%; width: fit-content; margin-inline: auto; padding-inline: .2rem; background: var(--background); font-size: .75rem; font-weight: 600; line-height: 1.25 }
.bar .load { flex: 1; border-radius: inherit; background: var(--load) }

figcaption { display: flex; flex-wrap: wrap; gap: .25rem 1.25rem; color: var(--muted-foreground); font-size: .8125rem }
figcaption span { display: flex; align-items: center; gap: .375rem }
figcaption i { width: .75rem; height: .75rem; border-radius: 3px; background: var(--faded) }
figcaption .load { background: var(--primary) }
