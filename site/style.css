@import "stet/look";

/* The build works out the page's colors from this one. `stet doc PAGE-PARTS.look` has the other settings, and the classes. */
@palette { color: #1d4e89 }

.sign-in { width: 100%; max-width: 24rem; margin-inline: auto }
.signed-out { visibility: hidden }
.sign-in-again { width: 26rem; border: 0; background: none; box-shadow: none }
.sign-in-again[open] { display: grid; gap: 1rem }
.sign-in-again > .row { order: -1 }
.sign-in-again::backdrop { background: var(--background) }
fieldset[name=code] { display: contents }

.me { display: flex; align-items: center; gap: 0.5rem; color: inherit; text-decoration: none }
form.short { max-width: 30rem }
form.medium { max-width: 44rem }
dialog.medium { width: 44rem }

.fields { display: grid; gap: 1rem; grid-template-columns: repeat(2, minmax(0, 1fr)); align-items: start }
.fields.three { grid-template-columns: repeat(3, minmax(0, 1fr)) }

address { display: grid; gap: 0.4rem; font-style: normal; overflow-wrap: anywhere }
address a { display: flex; align-items: center; gap: 0.5rem }

.lines { display: grid; gap: 0.1rem }
.lines small:not(.danger, .warning) { color: var(--muted-foreground) }
.piece { display: flex; align-items: center; gap: 0.75rem }
.kind { display: grid; flex: none; place-items: center; width: 2.1rem; height: 2.1rem; border-radius: var(--radius); background: var(--selected); color: var(--primary-text) }
.expired { color: var(--muted-foreground); text-decoration: line-through }

.columns { align-items: start }
.what-if { display: grid; grid-template-columns: 1fr 1fr; gap: 0.5rem 1.5rem; align-items: center; padding: 0.75rem 1rem; border-radius: var(--radius); background: var(--muted) }
.what-if strong { font-size: 1.2rem }
.steps { margin: 0; padding: 0; list-style: none }
.steps li { display: grid; grid-template-columns: 13rem 1fr auto; gap: 0.1rem 1rem; margin: 0; padding-block: 0.55rem }
.steps li + li { border-top: 1px solid var(--border) }
.steps strong { font-variant-numeric: tabular-nums }

.history { display: grid; gap: 0.75rem; margin: 0; padding: 0; list-style: none; overflow-wrap: anywhere }
.history li { margin: 0; padding-inline-start: 0.75rem; border-inline-start: 2px solid var(--border) }

.answers { display: grid; gap: 0.5rem }
.receipt .total { font-size: 1.15rem; font-weight: 600 }

.last-call { display: grid; gap: 0.1rem }
.by-then { padding: 0.75rem 1rem; border-radius: var(--radius); background: var(--muted) }
.by-then.late { background: var(--warning-soft) }

.due { gap: 0.6rem; padding-top: 0; border-top: 0 }
.due-today h2 { color: var(--destructive) }
.calls { display: grid; gap: 0.5rem; margin: 0; padding: 0; list-style: none }
.calls > li { display: grid; grid-template-columns: minmax(0, 5fr) minmax(0, 3fr) 8rem minmax(0, 4fr) minmax(0, 4.4fr); gap: 0.6rem 1.25rem; align-items: center; margin: 0; padding: 0.8rem 1rem; border: 1px solid var(--border); border-inline-start: 4px solid var(--urgency, var(--border)); border-radius: var(--radius); background: var(--card); overflow-wrap: anywhere }
.due-today { --urgency: var(--destructive) }
.due-tomorrow { --urgency: var(--warning-mark) }
.due-this_week { --urgency: var(--chart-1) }
a.title { color: var(--foreground); font-weight: 600; text-decoration: none }
a.title:hover { text-decoration: underline }
.calls .title { font-size: 1.05rem }
.calls .blocked { grid-column: span 2 }
.follow-up { display: flex; gap: 0.5rem; align-items: center; justify-content: space-between }
.follow-up > button { flex: none }

.team { display: grid; grid-template-columns: repeat(auto-fill, minmax(14rem, 1fr)); gap: 0.75rem; margin: 0; padding: 0; list-style: none }
.team li { display: flex; gap: 0.75rem; align-items: center; margin: 0; padding: 0.75rem 1rem }
dialog.reassign { text-align: start; white-space: normal }

@media (width < 62rem) {
  .calls > li { grid-template-columns: minmax(0, 2fr) minmax(0, 3fr) }
  .calls .who, .calls .deadline, .calls .follow-up { grid-column: 1 / -1 }
}

@media (width < 40rem) {
  .steps li { grid-template-columns: 1fr auto }
  .steps .why { grid-area: 2 / 1 / auto / -1 }
  .fields, .fields.three, .what-if { grid-template-columns: minmax(0, 1fr) }
}
