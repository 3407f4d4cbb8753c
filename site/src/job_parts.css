.job-link { color: var(--foreground); font-weight: 600; text-decoration: none; overflow-wrap: anywhere }
.job-link:hover { text-decoration: underline }
.job-link .muted { font-weight: 400 }

.job-heading { display: grid; flex: 1; min-width: 0 }
.job-heading small { color: var(--muted-foreground); overflow-wrap: anywhere }
.job-heading strong { color: var(--primary-text) }

.scores { display: grid; flex: none; width: 7rem; font-size: .8rem }
.score { position: relative; display: flex; align-items: center; gap: .4rem }
.score b { width: 3ch; color: var(--foreground); font-variant-numeric: tabular-nums; text-align: end }
.score :global(svg) { width: .85rem; height: .85rem }
.noise { color: var(--loud) }
.tolerance { color: var(--quiet) }
.bar { flex: 1; height: .35rem; border-radius: 1rem; background: color-mix(in oklab, currentColor 16%, transparent) }
.bar > span { display: block; height: 100%; border-radius: inherit; background: currentColor }

.key { display: flex; justify-content: end; gap: 1rem; max-width: none; font-size: .8rem }
