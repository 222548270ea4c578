p { margin: 0 }
.heading { justify-content: space-between }
.heading h2 { margin: 0 }
.proposal { display: flex; flex-direction: column; gap: .75rem; overflow-wrap: anywhere }
.proposal > :global(*) { margin: 0 }
.proposal h3 { margin-bottom: .125rem; font-size: 1.0625rem }
.proposal h3 a, .news a { color: inherit; font-weight: 600; text-decoration: none }
.proposal h3 a:hover, .news a:hover { color: var(--primary-text); text-decoration: underline }
.proposal h3 small { color: var(--muted-foreground); font-size: .875rem; font-weight: 400 }
.brief { white-space: pre-wrap }

.news { display: grid; gap: .625rem; max-height: 16rem; margin: 0; padding: 0; overflow-y: auto; list-style: none }
.news li { margin: 0; overflow-wrap: anywhere }

.follow-ups { display: grid; grid-template-columns: repeat(auto-fill, minmax(min(26rem, 100%), 1fr)); gap: 1rem }
.reply { display: grid; flex: 1; align-content: center; padding: .625rem .75rem; border-radius: var(--radius); background: color-mix(in oklab, var(--full) 13%, var(--card)) }
.reply b { font-weight: 600 }
