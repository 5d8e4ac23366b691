// Starting a trip, and changing its details.
import editing { Draft }
import router
import widgets/dialog { AlertDialog }
import ../../share/plan { Plan }
import ../../src/trips { Details, ShownTrip }
import ./layout { Field, Shell }
import ./size_preview { SizePreview }

view NewTripScreen() at "/new-trip" in Shell {
  var draft = Draft<Details>.blank()

  <title>"New trip"</title>
  <hgroup>
    <h1>"New trip"</h1>
    <p>"Say who it's for. You'll add the suppliers' holds next."</p>
  </hgroup>
  <form
    class="card medium"
    edits={edit @draft}
    key={1}
    on.submit={
      id = await Server.trips.start(form)
      router.push("/trips/{id}")
    }
  >
    <PlanFields details={edit @draft}/>
    <CustomerFields details={edit @draft}/>
    <footer>
      <button type="button" on.click={router.return_to("/")}>"Cancel"</button>
      <button class="primary">"Start the trip"</button>
    </footer>
  </form>
}

pub view DetailsDialog(trip: ShownTrip, details: Details, on.close) {
  var draft = Draft.of(details)

  <AlertDialog class="medium" aria-label="Edit details" on.close={on.close()}>
    <h2>"Edit details"</h2>
    <form
      edits={edit @draft}
      key={trip.id}
      on.submit={
        await Server.trips.update(trip.id, form)
        on.close()
      }
    >
      <PlanFields details={edit @draft}/>
      if @draft.plan.travelers.value() is some(travelers) and travelers != trip.plan.travelers {
        departs = @draft.plan.departs.value() else trip.plan.departs
        <SizePreview trip={trip} plan={Plan { ..trip.plan, departs, travelers }}/>
      }
      <CustomerFields details={edit @draft}/>
      <footer>
        <button type="button" on.click={on.close()}>"Cancel"</button>
        <button class="primary">"Save"</button>
      </footer>
    </form>
  </AlertDialog>
}

view PlanFields(edit details: Draft<Details>) {
  <div class="fields">
    <Field label="Group" value={edit @details.plan.group} required autofocus/>
    <Field label="Destination" value={edit @details.plan.destination} required/>
    <Field label="Departs" type="date" value={edit @details.plan.departs} required/>
    <Field label="Travelers" inputmode="numeric" value={edit @details.plan.travelers} required/>
  </div>
}

view CustomerFields(edit details: Draft<Details>) {
  <hgroup>
    <h3>"Who to call"</h3>
    <p>"Only the trip's agent and the supervisors see this."</p>
  </hgroup>
  <div class="fields three">
    <Field label="Name" value={edit @details.customer.name} required autocomplete="off"/>
    <Field label="Phone" type="tel" value={edit @details.customer.phone} autocomplete="off"/>
    <Field label="Email" type="email" value={edit @details.customer.email} autocomplete="off"/>
  </div>
}
