.job-page { display: grid; grid-template-columns: minmax(0, 1.25fr) minmax(0, 1fr); align-items: start; gap: 2rem 2.5rem }
@media (width < 52rem) { .job-page { grid-template-columns: minmax(0, 1fr) } }
p { margin: 0 }
q { overflow-wrap: anywhere }
.brief { padding: .875rem 1rem; border-radius: var(--radius); background: var(--muted); white-space: pre-wrap }

h2 { margin-top: 1rem; padding-top: 1rem; border-top: 1px solid var(--border) }
.history { margin: 0; padding: 0; list-style: none }
.history li { position: relative; display: grid; margin: 0 0 0 .25rem; padding: 0 0 .875rem 1rem; border-inline-start: 2px solid var(--border) }
.history li:last-child { border-color: transparent }
.history li::before { content: ""; position: absolute; inset: .35rem auto auto -6px; width: 10px; height: 10px; border-radius: 50%; background: var(--primary) }
.history q { font-style: italic; white-space: pre-wrap }
