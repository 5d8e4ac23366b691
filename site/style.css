@import "stet/look";

/* The build works out the page's colors from this one. */
@palette { color: #1d4e89 }

:root { --extra-cost: light-dark(#fcd581, #a87a1c) }

/* Signing in */
.lobby { max-width: 40rem; margin-inline: auto; padding: 10vh 1rem 2rem }
.sign-in { width: 100%; max-width: 24rem; margin-inline: auto }
.emblem { display: flex; gap: 2px; align-items: end; height: 4rem }
.emblem span {
  flex: 1;
  height: 25%;
  border-top: 3px solid var(--chart-1);
  background: var(--selected);
}
.emblem span:nth-child(n + 2) { height: 50%; background: var(--extra-cost) }
.emblem span:nth-child(3) { height: 75% }
.emblem span:nth-child(4) {
  height: 100%;
  border-color: var(--destructive);
  background: var(--destructive-soft);
}
.signed-out { visibility: hidden }
.sign-in-again { width: 26rem; border: 0; background: none; box-shadow: none }
.sign-in-again[open] { display: grid; gap: 1rem }
.sign-in-again > .row { order: -1 }
.sign-in-again::backdrop { background: var(--background) }

/* The frame and the forms */
.me { display: flex; align-items: center; gap: 0.5rem; color: inherit; text-decoration: none }
form.short { max-width: 30rem }
form.short [role=combobox] { width: 100% }
form.medium { max-width: 44rem }
h1, dialog :is(h2, p), .receipt, .no-price { overflow-wrap: anywhere }
dialog.medium { width: 44rem }

.fields {
  display: grid;
  gap: 1rem;
  grid-template-columns: repeat(2, minmax(0, 1fr));
  align-items: start;
}
.fields.three { grid-template-columns: repeat(3, minmax(0, 1fr)) }

.size-preview { display: grid; gap: 0.5rem }
.size-preview p { max-width: none }
.size-preview li > :last-child { flex: none }

/* A heading with smaller lines under it, as in a table's cell */
a.title { color: var(--foreground); font-weight: 600; text-decoration: none }
a.title:hover { text-decoration: underline }
.lines { display: grid; gap: 0.1rem }
.lines > .badge { justify-self: start }
.lines small:not(.danger, .warning) { color: var(--muted-foreground) }

/* A trip's holds */
.piece { display: flex; align-items: center; gap: 0.75rem }
.kind {
  display: grid;
  flex: none;
  place-items: center;
  width: 2.1rem;
  height: 2.1rem;
  border-radius: var(--radius);
  background: var(--selected);
  color: var(--primary-text);
}
.hold-buttons { display: flex; justify-content: end; gap: 0.25rem }
.hold-buttons button { margin: 0 }
.expired { color: var(--muted-foreground); text-decoration: line-through }

/* Its price */
.columns { align-items: start }
.no-price { align-self: stretch; justify-content: center; align-content: center; text-align: center }
.no-price > * { margin-inline: auto }
.what-if {
  display: grid;
  grid-template-columns: 1fr 1fr;
  gap: 0.5rem 1.5rem;
  align-items: center;
  padding: 0.75rem 1rem;
  border-radius: var(--radius);
  background: var(--muted);
}
.what-if strong { font-size: 1.2rem }
.steps { margin: 0; padding: 0; list-style: none }
.steps li {
  display: grid;
  grid-template-columns: 13rem 1fr auto;
  gap: 0.1rem 1rem;
  margin: 0;
  padding-block: 0.55rem;
}
.steps li + li { border-top: 1px solid var(--border) }
.steps strong { font-variant-numeric: tabular-nums }

/* Its history */
.history { margin: 0; padding: 0; list-style: none; overflow-wrap: anywhere }
.history li {
  display: flex;
  justify-content: space-between;
  flex-wrap: wrap;
  gap: 0.1rem 1.5rem;
  align-items: baseline;
  margin: 0;
  padding-block: 0.5rem;
  border-bottom: 1px solid var(--border);
}
.history p { flex: 1 1 20rem; margin: 0 }
button.more { margin-top: 0.75rem; align-self: start; justify-self: start }

/* Its customer, and their answer */
address { display: grid; gap: 0.4rem; font-style: normal; overflow-wrap: anywhere }
address a { display: flex; align-items: center; gap: 0.5rem }
.customer blockquote {
  margin: 0;
  padding: 0.6rem 0.75rem;
  border-radius: var(--radius);
  background: var(--muted);
  color: inherit;
  overflow-wrap: anywhere;
}
.answers { display: grid; gap: 0.5rem }
.receipt { margin: 0 }
.receipt .total { font-size: 1.15rem; font-weight: 600 }

.last-call { display: grid; gap: 0.1rem }
.by-then { padding: 0.75rem 1rem; border-radius: var(--radius); background: var(--muted) }
.by-then.late { background: var(--warning-soft) }

/* The call list */
.due { gap: 0.6rem; padding-top: 0; border-top: 0 }
.due-today h2 { color: var(--destructive) }
.calls { display: grid; gap: 0.5rem; margin: 0; padding: 0; list-style: none }
.calls > li {
  display: grid;
  grid-template-columns: minmax(0, 5fr) minmax(0, 3fr) 8rem minmax(0, 4fr) minmax(0, 4.4fr);
  gap: 0.6rem 1.25rem;
  align-items: center;
  margin: 0;
  padding: 0.8rem 1rem;
  border: 1px solid var(--border);
  border-inline-start: 4px solid var(--urgency, var(--border));
  border-radius: var(--radius);
  background: var(--card);
  overflow-wrap: anywhere;
}
.due-today { --urgency: var(--destructive) }
.due-tomorrow { --urgency: var(--warning-mark) }
.due-this_week { --urgency: var(--chart-1) }
.calls .title { font-size: 1.05rem }
.calls .blocked { grid-column: span 2 }
.follow-up { display: flex; gap: 0.5rem; align-items: center; justify-content: space-between }
.follow-up > button { flex: none }

/* The supervisor's screens */
.people > li { column-gap: 0.75rem; align-items: center }
.team {
  display: grid;
  grid-template-columns: repeat(auto-fill, minmax(14rem, 1fr));
  gap: 0.75rem;
  margin: 0;
  padding: 0;
  list-style: none;
}
.team li { display: flex; gap: 0.75rem; align-items: center; margin: 0; padding: 0.75rem 1rem }
dialog.reassign { text-align: start; white-space: normal }

@media (width < 62rem) {
  .me .name { display: none }
  .calls > li { grid-template-columns: minmax(0, 2fr) minmax(0, 3fr) }
  .calls .who, .calls .deadline, .calls .follow-up { grid-column: 1 / -1 }
}

@media (width < 40rem) {
  .steps li { grid-template-columns: 1fr auto }
  .steps .why { grid-area: 2 / 1 / auto / -1 }
  .fields, .fields.three, .what-if { grid-template-columns: minmax(0, 1fr) }
}
