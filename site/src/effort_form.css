.kinds { display: grid; grid-template-columns: repeat(auto-fill, minmax(9.5rem, 1fr)); gap: .5rem }
.kind {
  --tone: var(--talking);
  position: relative; display: flex; align-items: center; gap: .5rem; padding: .5rem .625rem;
  border: 1px solid var(--border); border-radius: var(--radius); color: var(--tone); cursor: pointer;
}
.kind.singing { --tone: var(--singing) }
.kind input { position: absolute; inset: 0; width: 100%; height: 100%; margin: 0; opacity: 0; cursor: pointer }
.kind:has(:checked) { border-color: var(--tone); background: color-mix(in oklab, var(--tone) 12%, var(--card)) }
.kind:has(:focus-visible) { outline: 2px solid var(--ring); outline-offset: 2px }
.kind span { display: grid; color: var(--foreground); font-weight: 500 }
.kind small { color: var(--muted-foreground); font-weight: 400 }

.figures { display: grid; grid-template-columns: 1.7fr 1fr 1fr; gap: .75rem }
.figures + small { margin-top: -.5rem }
/* This holds the diagram's place while it's awaited, so that a phone's buttons don't jump. */
.fit-preview { min-height: 19rem; align-content: start }
.score { display: flex; align-items: baseline; gap: .5rem; color: var(--muted-foreground) }
.score b { color: var(--foreground); font-size: 2.25rem; line-height: 1 }
