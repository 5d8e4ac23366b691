// Who to call about a trip, and the buttons for what they say.
import icons { Icon }
import ../../share/customer { Customer }
import ../../src/trips { ShownTrip }
import ./answer_buttons { AnswerButtons, ReopenButton }
import ./last_call { LastCall }

pub view CustomerCard(trip: ShownTrip, last_note: Text?) {
  <section class="card stack customer">
    <h2>"Customer"</h2>
    if trip.customer is some(customer) {
      <Contact customer={customer}/>
      if trip.status is :open {
        <LastCall trip={trip}/>
        if last_note is some(note) { <blockquote>{note}</blockquote> }
        <AnswerButtons trip={trip}/>
      } else if trip.may_reopen {
        <ReopenButton trip={trip}/>
      } else {
        <p class="muted">"If this was a mistake, a supervisor can reopen the trip."</p>
      }
    } else {
      <p class="muted">
        "This is {trip.agent}'s customer. Only they or a supervisor can see who to call, or record an answer."
      </p>
    }
  </section>
}

view Contact(customer: Customer) {
  <address>
    <strong>{customer.name}</strong>
    if not customer.phone.is_blank() {
      <a href="tel:{customer.phone}"><Icon name={icons.phone}/>{customer.phone}</a>
    }
    if not customer.email.is_blank() {
      <a href="mailto:{customer.email}"><Icon name={icons.mail}/>{customer.email}</a>
    }
  </address>
}
