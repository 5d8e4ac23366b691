// Starting a trip, and changing its details.
import editing { Draft }
import router
import widgets/dialog { AlertDialog }
import ../../src/trips { Details }
import ./layout { Field, Shell }

view NewTripScreen() at "/new-trip" in Shell {
  var draft = Draft<Details>.blank()

  <title>"New trip"</title>
  <hgroup>
    <h1>"New trip"</h1>
    <p>"Say who it's for. You'll add the suppliers' holds next."</p>
  </hgroup>
  <form
    class="card medium"
    edits={edit @draft}
    key={1}
    on.submit={
      id = await Server.trips.start(form)
      router.push("/trips/{id}")
    }
  >
    <DetailsFields details={edit @draft}/>
    <footer>
      <button type="button" on.click={router.return_to("/")}>"Cancel"</button>
      <button class="primary">"Start the trip"</button>
    </footer>
  </form>
}

pub view DetailsDialog(trip_id: Text, details: Details, on.close) {
  var draft = Draft.of(details)

  <AlertDialog class="medium" aria-label="Edit details" on.close={on.close()}>
    <h2>"Edit details"</h2>
    <form
      edits={edit @draft}
      key={trip_id}
      on.submit={
        await Server.trips.update(trip_id, form)
        on.close()
      }
    >
      <DetailsFields details={edit @draft}/>
      <footer>
        <button type="button" on.click={on.close()}>"Cancel"</button>
        <button class="primary">"Save"</button>
      </footer>
    </form>
  </AlertDialog>
}

view DetailsFields(edit details: Draft<Details>) {
  <div class="fields">
    <Field label="Group" value={edit @details.plan.group} required autofocus/>
    <Field label="Destination" value={edit @details.plan.destination} required/>
    <Field label="Departs" type="date" value={edit @details.plan.departs} required/>
    <Field label="Travelers" inputmode="numeric" value={edit @details.plan.travelers} required/>
  </div>
  <hgroup>
    <h3>"Who to call"</h3>
    <p>"Only the trip's agent and the supervisors see this."</p>
  </hgroup>
  <div class="fields three">
    <Field label="Name" value={edit @details.customer.name} required autocomplete="off"/>
    <Field label="Phone" type="tel" value={edit @details.customer.phone} autocomplete="off"/>
    <Field label="Email" type="email" value={edit @details.customer.email} autocomplete="off"/>
  </div>
}
