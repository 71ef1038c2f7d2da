.duty { flex-wrap: nowrap; padding: .6rem 1rem; border-radius: var(--radius); background: var(--muted) }
.duty > :global(svg), .duty button { flex: none }
.duty p { flex: 1; margin: 0 }
