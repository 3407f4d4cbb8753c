.session-fields { display: grid; grid-template-columns: minmax(0, 1fr) minmax(0, 1fr); align-items: start; gap: 1rem }
small { display: block; margin-top: .3rem; color: var(--muted-foreground) }
.displaced { display: grid; gap: .3rem; overflow-wrap: anywhere }
.displaced p, .displaced ul { margin: 0 }
