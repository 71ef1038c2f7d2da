.bar { display: flex; grid-column: 1 / -1; height: .8rem; overflow: hidden; border-radius: .25rem; background: var(--muted) }
.asking, .notice, .travel { print-color-adjust: exact }
.asking { background: light-dark(#f2b705, var(--hull)) }
.notice { background: repeating-linear-gradient(135deg, light-dark(#8fb8d4, #4d7fa3) 0 3px, light-dark(#d5e5f0, #24465f) 3px 6px) }
.travel { background: light-dark(#14527d, #6fb1de) }

/* This has a row's padding and border, so that its ticks line up with the bars. */
.scale { display: grid; gap: .6rem; padding-inline: calc(1rem + 1px); color: var(--muted-foreground); font-size: .78rem }
.legend { display: flex; flex-wrap: wrap; gap: .25rem 1rem }
.legend i { display: inline-block; width: 1rem; height: .6rem; margin-inline-end: .35rem; border-radius: .15rem }
.axis { position: relative; display: flex; justify-content: space-between; padding-bottom: .45rem; border-bottom: 1px solid var(--input) }
.axis b { color: var(--foreground) }
.tick { position: absolute; inset-block: 0; white-space: nowrap; translate: -50% }
.tick::after { content: ""; position: absolute; bottom: 0; left: 50%; height: .35rem; border-left: 1px solid var(--input) }
@media (max-width: 40rem) { .tick:nth-of-type(even) { display: none } }
