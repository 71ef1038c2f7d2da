/* The heading's link covers the whole card. */
.recovery { position: relative; display: grid; gap: .6rem; margin-bottom: 2rem }
.recovery > * { margin: 0 }
.title { display: flex; flex-wrap: wrap; align-items: baseline; gap: .25rem .75rem }
.recovery h2 { margin: 0; font-size: 1.3rem }
.recovery h2 a { color: inherit; text-decoration: none }
.recovery h2 a::after { content: ""; position: absolute; inset: 0 }
.go { display: flex; align-items: center; gap: .35rem; margin-inline-start: auto; color: var(--primary-text) }
.recovery:hover .go { text-decoration: underline }
