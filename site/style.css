@import "stet/look";

/* The build works out the page's colors from this one, the violet of a stage light. */
@palette { color: #7c3aed }

:root {
  --talking: light-dark(#0e6f8a, #6fd0ea);
  --singing: light-dark(#b01777, #f79ad3);
  --own-work: light-dark(#7a5a12, #e6c980);
  --fits: light-dark(#157347, #6ee7a8);
  --faded: color-mix(in oklab, var(--primary) 30%, var(--card));
  --full: light-dark(#d97706, #fbbf24);
  --over: light-dark(#c81e1e, #ff8f8f);
  --today: color-mix(in oklab, var(--primary) 6%, var(--card));
  --resting: repeating-linear-gradient(135deg, var(--muted) 0 6px, transparent 6px 12px);
}

/* A name or a title may be one long word. */
h1, h2, p, label { overflow-wrap: anywhere }

main > section { border-top: 1px solid var(--border) }

.sign-in { width: 100%; max-width: 24rem; margin-inline: auto }
.sign-in hgroup { text-align: center }
.sign-in .mark { display: inline-grid; margin-bottom: .75rem; padding: .75rem; border-radius: 1rem; background: linear-gradient(135deg, #7c3aed, #db2777); color: white }
.sign-in .mark svg { width: 2rem; height: 2rem }
main > .sign-in { margin-top: 8vh }
.signed-out { visibility: hidden }
.sign-in-again { width: 26rem; border: 0; background: none; box-shadow: none }
.sign-in-again[open] { display: grid; gap: 1rem }
.sign-in-again > .row { order: -1 }
.sign-in-again::backdrop { background: var(--background) }

.me { display: flex; align-items: center; gap: .5rem; color: inherit; font-weight: 500; text-decoration: none }
.me .wide-only { max-width: 10rem; overflow: hidden; text-overflow: ellipsis; white-space: nowrap }

/* The tables are drawn by extra/data_table, so they're restyled from here. */
td.name { min-width: 6rem; white-space: normal; overflow-wrap: anywhere }
.board table { table-layout: fixed; min-width: 62rem }
/* With the page's margins, the table needs 67rem to show the whole week. */
.board-hint { display: none; align-items: center; justify-content: end; gap: .25rem; max-width: none; color: var(--primary-text); font-size: .8125rem; font-weight: 600 }
@media (width < 67rem) { .board-hint { display: flex } }
@media (width >= 52rem) { .board :is(col, th):first-child { width: 11rem } }
.board tbody td { height: 1px; padding: 0; border-inline-start: 1px solid var(--border); vertical-align: top }
.board tbody td:first-child { border-inline-start: 0 }
.board tbody tr:hover { --row-background: var(--card) }
.board .day { height: 100%; min-height: 5.5rem }
.board td.today { background: var(--today) }
a.badge { text-decoration: none }
.performer { display: flex; align-items: center; gap: .5rem; padding: .75rem; color: inherit; text-decoration: none; white-space: normal }
.performer b { font-weight: 600; line-height: 1.2; overflow-wrap: anywhere }
.performer small { display: block; color: var(--muted-foreground) }
.performer:hover b { color: var(--primary-text) }

.job-form { display: grid; grid-template-columns: minmax(0, 1.25fr) minmax(0, 1fr); align-items: start; gap: 1.25rem 2.5rem; max-width: none }
@media (width < 52rem) { .job-form { grid-template-columns: minmax(0, 1fr) } }

.zone-form { max-width: 30rem }
.narrow-column { width: 100%; max-width: 34rem; margin-inline: auto }
.field-and-button { display: grid; grid-template-columns: minmax(0, 1fr) auto; align-items: end; gap: .5rem }
.desk { display: grid; grid-template-columns: minmax(0, 1fr) 21rem; align-items: start; gap: 1.5rem }
@media (width < 52rem) { .desk { grid-template-columns: minmax(0, 1fr) } }
.field-and-button > button { align-self: end }
.field-and-button input { width: 100% }
dialog form > p { margin: 0 }
