header { align-items: baseline }
.skippers { display: grid; gap: .6rem; margin: 0; padding: 0; list-style: none }
.divider { margin-top: .9rem; color: var(--muted-foreground); font-size: .8rem; font-weight: 600; letter-spacing: .05em; text-transform: uppercase }
