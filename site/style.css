@import "stet/look";

/* Deep water, with a glider's yellow hull for the brand. */
@palette { color: #0b5a8a; gray: cool }

:root {
  --sea: #0a2a43;
  --hull: #ffd23f;
}

.brand svg { box-sizing: content-box; padding: .3rem; border-radius: .5rem; background: var(--sea); color: var(--hull) }
.me { display: flex; align-items: center; gap: .5rem; color: inherit; text-decoration: none }
.me small { color: var(--muted-foreground) }

.roles { display: grid; grid-template-columns: auto 1fr; gap: .25rem .75rem; font-size: .85em }
.roles dt { font-weight: 600; color: inherit }
.roles dd { margin: 0; color: var(--muted-foreground) }

/* What visitors see. */
.doorway { display: grid; grid-template-columns: repeat(auto-fit, minmax(min(22rem, 100%), 1fr)); min-height: 100dvh; padding: 0 }
.doorway > * { padding: clamp(1.5rem, 5vw, 4rem) }
.doorway > .stack { place-self: center; width: 100%; max-width: 34rem }
.pitch { display: grid; align-content: center; gap: 1rem; background: linear-gradient(#0d4a73, var(--sea) 70%); color: #fff }
.pitch svg { width: 3.5rem; height: 3.5rem; color: var(--hull) }
.pitch h1 { font-size: clamp(1.8rem, 4vw, 3rem); line-height: 1.1 }
.pitch p { max-width: 26rem; font-size: 1.15rem; color: #c5dcec }

.sign-in { width: 100%; max-width: 24rem; margin-inline: auto }
.signed-out { visibility: hidden }
.sign-in-again { width: 26rem; border: 0; background: none; box-shadow: none }
.sign-in-again[open] { display: grid; gap: 1rem }
.sign-in-again > .row { order: -1 }
.sign-in-again::backdrop { background: var(--background) }
fieldset[name=code] { display: contents }

/* Text that someone typed keeps its line breaks, and can't push the page wider. */
.typed { white-space: pre-line }
main, dialog { overflow-wrap: anywhere }
.position { display: flex; align-items: center; gap: .35rem }

.form-dialog { width: 38rem }
.form-dialog > h2 { margin-bottom: 1rem }
.form-dialog > [role=combobox] { width: 100%; margin-bottom: 1rem }
.form-dialog footer { justify-content: end }
.hint { display: block; margin-top: .35rem; color: var(--muted-foreground) }

/* A recovery has its call sheet on the left, and what has been done on the right. */
.desk { display: grid; grid-template-columns: minmax(0, 1fr) 19rem; gap: 2rem 2.5rem; margin-top: 1.75rem; align-items: start }
.desk > * { --gap: 1.75rem }
.desk section { --gap: .75rem; margin: 0; padding: 0; border: 0 }
@media (max-width: 62rem) { .desk { grid-template-columns: minmax(0, 1fr) } }
.pairs { display: grid; grid-template-columns: repeat(auto-fit, minmax(min(12rem, 45%), 1fr)); gap: 1rem }
.phone { white-space: nowrap }

/* Radio buttons that are big enough to hit with a phone in the other hand. */
.choices { display: flex; flex-flow: row wrap; gap: .5rem; margin: 0; padding: 0; border: 0 }
.choices label { display: flex; align-items: center; gap: .45rem; padding: .55rem .75rem; border: 1px solid var(--input); border-radius: var(--radius); cursor: pointer }
.choices label:has(:checked) { border-color: var(--primary); background: color-mix(in srgb, var(--primary) 12%, transparent) }
.effects { margin: 0; padding: .75rem 1rem .75rem 2rem; border-radius: var(--radius); background: var(--muted) }

/* On paper, the sheet is only for reading. */
@media print { main button, main form { display: none } }
