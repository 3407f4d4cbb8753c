.days { display: grid; gap: .75rem }
.day { display: grid; grid-template-columns: 6.5rem minmax(0, 1fr) minmax(0, 1fr); gap: .75rem }
.day h2 { margin: 0; padding-top: .7rem; font-size: 1rem }
.day h2 small { display: block; color: var(--primary-text); font-size: .8rem }

/* A session's edge is dashed while it's only proposed, and solid once it's confirmed. */
.session { padding: .5rem .9rem; border: 1px dashed var(--input); border-radius: var(--radius); background: var(--card) }
.session.confirmed { border: 1px solid var(--primary); background: color-mix(in oklab, var(--primary) 4%, var(--card)) }
.session.bare { border: 1px solid var(--border); background: none }
.session.closed { border-color: transparent; background: repeating-linear-gradient(135deg, var(--muted) 0 6px, transparent 6px 12px) }
.heading { display: flex; flex-wrap: wrap; align-items: center; gap: .25rem .6rem; min-height: 2rem }
.heading :global(button) { margin-inline-start: auto; border: 1px solid var(--primary); background: none; color: var(--primary-text) }
.heading :global(button:hover) { background: var(--primary); color: var(--primary-foreground) }
.session h3 { margin: 0; font-size: inherit; font-weight: 500; text-transform: capitalize }
.session h3 a { display: flex; align-items: center; color: var(--primary-text); text-decoration: none }
.session h3 a:hover { text-decoration: underline }
.session > ul { margin: .35rem 0 0; padding: 0; list-style: none }
.session li { display: flex; align-items: center; gap: .75rem; margin: 0; padding-block: .5rem; border-top: 1px solid var(--border) }
.job { display: flex; flex: 1; flex-wrap: wrap; align-items: center; gap: .25rem .75rem; min-width: 0 }
.job :global(.job-heading) { flex-basis: 12rem }

@media (width < 56rem) {
  .day { grid-template-columns: minmax(0, 1fr); gap: .5rem }
  .day h2 small { display: inline }
}

.reports-due { padding: 0 1rem; border: 1px solid color-mix(in oklab, var(--loud) 35%, transparent); border-radius: var(--radius); background: color-mix(in oklab, var(--loud) 5%, transparent) }
.reports-due summary { padding-block: .7rem; font-weight: 600 }
