ul { display: grid; gap: .75rem; margin: 0; padding: 0; list-style: none }
li { display: grid; gap: .1rem; margin: 0; padding-inline-start: .75rem; border-inline-start: 4px solid var(--border) }
small { color: var(--muted-foreground) }
