// Adding a hold, and changing one. The two dialogs share all but their `<form>`, since a form's own
// view has to say whether its draft starts blank or from what's saved.
import editing { Draft }
import widgets/dialog { AlertDialog }
import ../../share/currency { Currency }
import ../../share/hold { Hold, Kind, Terms }
import ../../src/holds
import ../../src/trips { ShownTrip }
import ./layout { Field }

pub view NewHoldDialog(trip: ShownTrip, on.close) {
  var draft = Draft<Terms>.blank()

  <Frame title="New hold" on.close={on.close()}>
    <form
      edits={edit @draft}
      key={trip.id}
      on.submit={
        await Server.holds.add(trip.id, form)
        on.close()
      }
    >
      <FormBody terms={edit @draft} currency={trip.currency} on.cancel={on.close()}/>
    </form>
  </Frame>
}

pub view EditHoldDialog(trip: ShownTrip, hold: Hold, on.close) {
  var draft = Draft.of(hold.terms)

  <Frame title="Edit hold" on.close={on.close()}>
    if hold.is_released() {
      <p class="alert warning">
        "This hold was released. It counts as expired, whatever its date, until it's recorded as held again."
      </p>
    }
    <form
      edits={edit @draft}
      key={hold.id}
      on.submit={
        await Server.holds.update(trip.id, hold.id, form)
        on.close()
      }
    >
      <FormBody terms={edit @draft} currency={trip.currency} on.cancel={on.close()}/>
    </form>
  </Frame>
}

view Frame(title: Str, children: view(), on.close) {
  <AlertDialog class="medium" aria-label={title} on.close={on.close()}>
    <h2>{title}</h2>
    children()
  </AlertDialog>
}

view FormBody(edit terms: Draft<Terms>, currency: Currency, on.cancel) {
  <div class="fields">
    <Field label="What's held" value={edit @terms.name} required autofocus/>
    <label>
      "Kind"
      <select value={edit @terms.kind}>
        for kind in Kind.all { <option value={kind.name}>{kind.label}</option> }
      </select>
    </label>
    <Field label="Supplier" value={edit @terms.supplier} required/>
    <Field label="Their reference, if any" value={edit @terms.reference}/>
    <Field label="How many" inputmode="numeric" value={edit @terms.quantity} required/>
    <Field label="Held until the end of" type="date" value={edit @terms.held_until} required/>
    <Field
      label="Held price, each ({currency.code})"
      inputmode="decimal"
      value={edit @terms.price}
      required
    />
    <Field
      label="Fallback price, each ({currency.code})"
      inputmode="decimal"
      placeholder="Not known"
      value={edit @terms.fallback}
    />
  </div>
  <label>
    <input type="checkbox" checked={edit @terms.is_essential}/>
    "The trip can't go without this"
  </label>
  <p class="muted outcome">
    "When this hold expires, "
    if not @terms.fallback.text().is_blank() {
      "its fallback price applies."
    } else if @terms.is_essential.value() == true {
      "the trip can't be booked, unless you enter a fallback price."
    } else {
      "it drops out of the trip, unless you enter a fallback price."
    }
  </p>
  <footer>
    <button type="button" on.click={on.cancel()}>"Cancel"</button>
    <button class="primary">"Save"</button>
  </footer>
}
