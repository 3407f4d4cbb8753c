.job-form { display: grid; grid-template-columns: minmax(0, 3fr) minmax(0, 2fr); align-items: start; gap: 2rem 3rem }
@media (width < 48rem) { .job-form { grid-template-columns: minmax(0, 1fr) } }
.scores { display: grid; grid-template-columns: 1fr 1fr; gap: 1rem }
small { display: block; margin-top: .3rem; color: var(--muted-foreground) }
aside h2 { color: var(--muted-foreground); font-size: inherit; font-weight: 500 }
.forecast { font-size: 1.4rem; font-weight: 650 }
.reasons { display: grid; gap: .4rem }
