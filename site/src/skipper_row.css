.skipper { display: grid; grid-template-columns: minmax(0, 1fr) auto; gap: .5rem 1rem; align-items: center; margin: 0; padding: .85rem 1rem; border: 1px solid var(--border); border-radius: var(--radius); background: var(--card) }
.skipper.booked { border-color: var(--primary); box-shadow: 0 0 0 1px var(--primary) }
.skipper.out { border-style: dashed; background: none }
.out h3, .out .cutoff b { color: var(--muted-foreground) }

.who { display: grid; gap: .15rem; align-self: start }
.who h3 { margin: 0; font-size: 1.1rem }
.cutoff { display: grid; justify-items: end; align-self: start; line-height: 1.3; font-variant-numeric: tabular-nums }
.cutoff small { color: var(--muted-foreground); font-size: .75rem }
.cutoff b { font-size: 1.05rem }
.needs { font-size: .85rem }
.skipper > footer { grid-column: 1 / -1 }

/* On a phone, the cutoff gets a line of its own, so that names and numbers aren't squeezed. */
@media (max-width: 40rem) {
  .skipper { grid-template-columns: minmax(0, 1fr) }
  .cutoff { display: flex; flex-wrap: wrap; align-items: baseline; gap: 0 .5rem }
  .cutoff span { margin-inline-start: auto }
}
