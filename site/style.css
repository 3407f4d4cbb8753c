@import "stet/look";

/* The build works out the page's colors from this one. */
@palette { color: #4338ca }

/* Noise is always warm, and tolerance is always cool. */
:root {
  --loud: light-dark(#c2410c, #fb923c);
  --quiet: light-dark(#0e7490, #4fd1e8);
}
.loud { color: var(--loud) }
.quiet { color: var(--quiet) }

h1, h2 { overflow-wrap: anywhere }
h1 .badge { vertical-align: middle }
.me { display: flex; align-items: center; gap: .5rem; color: inherit; text-decoration: none }
.brand { white-space: nowrap }
@media (48rem <= width < 64rem) { .shell > header nav svg, .me .wide-only { display: none } }

/* On a phone, a refusal would otherwise be scrolled to a place behind the bottom bar. */
.form-error { scroll-margin-bottom: 4.5rem }

.session-link { color: var(--primary-text); text-decoration: none }
.session-link:hover { text-decoration: underline }

/* A list of jobs, each with its scores, its session and a last column that varies. */
.job-rows { margin-block: 0; padding: 0; list-style: none }
.job-row {
  display: grid;
  grid-template-columns: minmax(0, 2fr) 7rem 10.5rem minmax(0, 3fr);
  align-items: center;
  gap: .5rem 1.75rem;
  margin: 0;
  padding-block: .8rem;
  border-top: 1px solid var(--border);
}
.job-row .when { font-weight: 500 }
@media (width < 56rem) {
  .job-row { grid-template-columns: minmax(0, 1fr) 7rem }
  .job-row .when, .job-row .detail { grid-column: 1 / -1 }
}

.reason { margin: 0; line-height: 1.6; overflow-wrap: anywhere }
.reason .badge { vertical-align: baseline; padding-block: 0 }
.reason svg { vertical-align: -.2em; color: var(--muted-foreground) }
.clash-disturbs, .clash-both_ways { background: color-mix(in oklab, var(--loud) 10%, transparent); color: var(--loud) }
.clash-is_disturbed { background: color-mix(in oklab, var(--quiet) 10%, transparent); color: var(--quiet) }

/* Steps down a line, for a job's wait and its history. */
.timeline { padding: 0; list-style: none }
.reason + .timeline { margin-top: 1rem }
.timeline > li { position: relative; display: grid; gap: .2rem; margin: 0; padding: 0 0 1rem 1.5rem }
.timeline > li::before, .timeline > li:not(:last-child)::after { content: ""; position: absolute; box-sizing: border-box }
.timeline > li::before { inset: .3rem auto auto 0; width: .7rem; height: .7rem; border: 2px solid var(--input); border-radius: 50% }
.timeline > li::after { inset: 1.15rem auto -.15rem .3rem; width: 2px; background: var(--border) }
.timeline > .reached::before { border-color: var(--primary); background: var(--primary) }
.timeline h3, .timeline p { margin: 0; font-size: inherit; overflow-wrap: anywhere }

.losses th:not(:first-child) { text-align: center }

.lobby { display: grid; gap: 1.25rem; max-width: 26rem; margin-inline: auto; padding: 12vh 1rem 2rem }
.lobby h1 { font-size: 1.3rem }
.welcome { display: grid; justify-items: center; gap: .25rem; text-align: center }
.welcome p { margin: 0 }
.welcome svg { width: 3rem; height: 3rem; color: var(--primary-text) }
.welcome .name { font-size: 1.7rem; font-weight: 700; letter-spacing: -.02em }

.sign-in { width: 100%; max-width: 24rem; margin-inline: auto }
.signed-out { visibility: hidden }
.sign-in-again { width: 26rem; border: 0; background: none; box-shadow: none }
.sign-in-again[open] { display: grid; gap: 1rem }
.sign-in-again > .row { order: -1 }
.sign-in-again::backdrop { background: var(--background) }
