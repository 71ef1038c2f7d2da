.duty { flex-wrap: nowrap; padding: .6rem 1rem; border-radius: var(--radius); border: 1px solid var(--border) }
.duty > :global(svg), .duty button { flex: none }
.duty p { flex: 1; max-width: none; margin: 0 }
