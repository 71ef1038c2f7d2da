blockquote { margin: 0; padding: .75rem 1rem; border: 0; border-inline-start: 4px solid var(--hull); border-radius: .35rem; background: color-mix(in srgb, var(--hull) 14%, var(--card)); color: inherit }
form { gap: .5rem }
form footer { margin: 0; padding: 0; border: 0 }
small { color: var(--muted-foreground) }
.link { align-self: start; justify-self: start }

.log { display: grid; gap: .9rem; margin: 0; padding: 0; list-style: none }
.log li { display: grid; grid-template-columns: auto 1fr; gap: .65rem; margin: 0 }
.log li > :global(svg) { box-sizing: content-box; padding: .35rem; border-radius: 50%; background: var(--muted); color: var(--muted-foreground) }
.log li > div > * { margin: 0 0 .1rem }
.remark { color: var(--muted-foreground); font-style: italic }
