.gauge { display: grid; align-items: center; height: .8rem; margin-bottom: .25rem; border-radius: .2rem; background: var(--muted) }
.gauge > span { grid-area: 1 / 1 }
.band { height: 100%; border-inline-end: 2px solid var(--quiet); background: color-mix(in oklab, var(--quiet) 20%, transparent) }
.heard { height: 40%; background: var(--loud) }
