/* The panel is dark in both themes, and its band's color can be read from across the room. */
.outlook { overflow: hidden; border-radius: calc(var(--radius) * 1.5); color: #fff }
.is-busy { --band: #14476b; --ink: #fff }
.is-ready { --band: var(--hull); --ink: #241c00 }
.is-calm { --band: #11704f; --ink: #fff }
.is-alarm { --band: #b42323; --ink: #fff }

.verdict { display: flex; align-items: center; gap: .75rem; padding: .8rem 1.25rem; background: var(--band); color: var(--ink) }
.verdict :global(svg) { flex: none; width: 1.35rem; height: 1.35rem }
.verdict b { margin-inline-end: .35rem; font-size: 1.1rem }

dl { display: grid; grid-template-columns: repeat(3, minmax(0, 1fr)); gap: 1rem; margin: 0; padding: 1.1rem 1.25rem; background: var(--sea) }
dt { color: #a9c7dc; font-size: .85rem; font-weight: 500 }
dd { margin: 0 }
.figure { font-size: clamp(1.3rem, 2.6vw, 2rem); font-weight: 700; line-height: 1.25; font-variant-numeric: tabular-nums }
.is-busy .final .figure, .is-ready .final .figure { color: var(--hull) }
.aside, .none { color: #a9c7dc }

@media (max-width: 40rem) {
  dl { grid-template-columns: minmax(0, 1fr); gap: .8rem }
  dl > div { display: grid; grid-template-columns: minmax(0, 1fr) auto; column-gap: .75rem; align-items: baseline }
  .verdict b { display: block }
  dd:nth-of-type(odd) { text-align: end }
}

@media print {
  .outlook { border: 1px solid }
  .verdict, dl { background: none }
  .outlook, .outlook *, .outlook .final .figure { color: #000 }
}
