@import "stet/look";

/* The build works out the page's colors from this one. `stet doc PAGE-PARTS.look` has the other settings, and the classes. */
@palette { color: #1d4e89 }

.sign-in { width: 100%; max-width: 24rem; margin-inline: auto }
.signed-out { visibility: hidden }
.sign-in-again { width: 26rem; border: 0; background: none; box-shadow: none }
.sign-in-again[open] { display: grid; gap: 1rem }
.sign-in-again > .row { order: -1 }
.sign-in-again::backdrop { background: var(--background) }
fieldset[name=code] { display: contents }

.me { display: flex; align-items: center; gap: 0.5rem; color: inherit; text-decoration: none }
form.short { max-width: 30rem }
form.medium { max-width: 44rem }
dialog.medium { width: 44rem }

.fields { display: grid; gap: 1rem; grid-template-columns: repeat(2, minmax(0, 1fr)); align-items: start }
.fields.three { grid-template-columns: repeat(3, minmax(0, 1fr)) }

address { display: grid; gap: 0.4rem; font-style: normal; overflow-wrap: anywhere }
address a { display: flex; align-items: center; gap: 0.5rem }

.lines { display: grid; gap: 0.1rem }
.lines small:not(.danger) { color: var(--muted-foreground) }
.piece { display: flex; align-items: center; gap: 0.75rem }
.kind { display: grid; flex: none; place-items: center; width: 2.1rem; height: 2.1rem; border-radius: var(--radius); background: var(--selected); color: var(--primary-text) }
.expired { color: var(--muted-foreground); text-decoration: line-through }

@media (width < 40rem) {
  .fields, .fields.three { grid-template-columns: minmax(0, 1fr) }
}
