.facts { margin: 0; display: flex; flex-wrap: wrap; align-items: center; gap: .125rem .875rem; color: var(--muted-foreground) }
.facts b { color: var(--foreground); font-weight: 600 }
.kind { display: flex; align-items: center; gap: .3rem; color: var(--talking); font-weight: 500 }
.kind.singing { color: var(--singing) }
