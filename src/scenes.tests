// The people, trips and steps that scenes are built from. A scene runs the real server and page on
// a simulated network, disk and clock, and starts on Monday, March 1, 2027, just after 09:00 UTC.
//
// `Server.FILE.NAME(…)` makes the call that the page would. A client's `send` sends it and returns
// the result, or fails as it would on the page. `post_call` returns the whole reply.
import calls { Edit, ExportCall, Seen }
import test_tabs { BrowserTab }
import time { Date }
import server/scenarios {
  Checkpoint, TestClient, anonymous, as_user, becomes_true, checkpoint, last_as_reply,
}
import ../share/booking { Piece }
import ../share/currency { Currency }
import ../share/customer { Customer }
import ../share/event { Note, Outcome }
import ../share/hold { Hold, Money, Price, Terms }
import ../share/offer { Answer, Offer }
import ../share/plan { Name, Plan }
import ../share/samples { date, flights, hotel, tram_tour }
import ./account
import ./agency { Settings }
import ./answers
import ./holds
import ./people
import ./reset
import ./roles { Role }
import ./supervision
import ./suppliers
import ./trips { Details, ShownTrip }

// ## The agency and its people

pub fn set_up_agency(person: TestClient, time_zone: Text, currency: Currency = :usd) {
  was = signed_in("admin").send(Server.agency.setup()).settings
  _ = person.send(Server.agency.save(Edit.of(was, Settings { time_zone, currency })))
}

// The admin invites them, and they choose a password and sign in.
pub fn invited(name: Str, role: Role = :agent) -> TestClient {
  (admin, since) = (signed_in("admin"), checkpoint())
  admin.send(Server.people.invite(name, "{name}@example.com", role))
  anonymous().send(Server.reset.set_password(mailed_code(name, since), "a-password"))
  signed_in(name)
}

// The id of their account.
pub fn id_of(name: Str) -> Text {
  everyone = signed_in("admin").send(Server.people.list())
  copy (everyone.first_where(it => it.email == "{name}@example.com") else panic("not listed")).id
}

pub fn signed_in(name: Str) -> TestClient {
  signing_in = Server.account.sign_in("{name}@example.com", "a-password")
  as_user(name).with_login(anonymous().post_call(signing_in))
}

pub fn sign_in_by_form(tab: BrowserTab, name: Str, password: Str) {
  tab.type("Email", "{name}@example.com")
  tab.type("Password", password)
  tab.click("Sign in")
}

// The newest mail to them starts with a link that ends in this code.
pub fn mailed_code(name: Str, since: Checkpoint) -> Text {
  to_them: Text = "MAIL {name.lower_ascii()}@example.com"
  expect becomes_true(20s, () => not since.outgoing_calls(to_them).is_empty())
  link = copy last_as_reply(since.outgoing_calls(to_them)).body.lines()[0]
  Text(link.cut('#').1 else panic("the link has no code"))
}

// ## Trips, each of which is started by an agent and known by its id

pub fn choir() -> Details {
  Details {
    plan: Plan {
      group: "Choir",
      destination: "Lisbon",
      departs: date("2027-06-10"),
      travelers: 20,
    },
    customer: Customer { name: "Maria", phone: "555-0100", email: "maria@example.org" },
  }
}

// The choir's trip with these holds.
pub fn trip_with(
  agent: TestClient,
  pieces: [Terms],
  group: Name = "Choir",
  departs: Date = choir().plan.departs,
) -> Text {
  plan = Plan { ..choir().plan, group, departs }
  id = agent.send(Server.trips.start(Details { ..choir(), plan }))
  for terms in pieces { agent.send(Server.holds.add(id, terms)) }
  id
}

// This trip costs 14,910 through March 3, 16,165 through the 5th and 15,255 through the 9th. After
// that it can't be booked.
pub fn lisbon(agent: TestClient) -> Text { trip_with(agent, [flights(), hotel(), tram_tour()]) }

pub fn accepted_lisbon(agent: TestClient) -> Text {
  id = lisbon(agent)
  agent.send(acceptance(agent, id))
  id
}

pub fn declined_lisbon(agent: TestClient) -> Text {
  id = lisbon(agent)
  agent.send(Server.answers.decline(id, ""))
  id
}

// ## Reading a trip

pub fn trip_of(person: TestClient, id: Str) -> ShownTrip { person.send(Server.trips.one(id)) }

pub fn hold_named(person: TestClient, id: Str, name: Str) -> Hold {
  trip = trip_of(person, id)
  trip.holds.first_where(hold => hold.terms.name == name) else panic("there's no such hold")
}

pub fn offer_of(person: TestClient, id: Str) -> Offer {
  trip = trip_of(person, id)
  Offer.on(trip.today, trip.plan, trip.holds) else panic("it can't be booked")
}

pub fn accepted_total(person: TestClient, id: Str) -> Money? {
  if trip_of(person, id).status is :accepted(offer, _) { offer.total } else { none }
}

// ## Changing a trip, from a screen that's up to date

pub fn change_plan(person: TestClient, id: Str, plan: Plan) {
  was = Details { ..choir(), plan: trip_of(person, id).plan }
  _ = person.send(Server.trips.update(id, Edit.of(was, Details { ..was, plan })))
}

// Changes the hold that has the same name.
pub fn change_hold(person: TestClient, id: Str, terms: Terms) {
  was = hold_named(person, id, terms.name)
  _ = person.send(Server.holds.update(id, was.id, Edit.of(was.terms, terms)))
}

pub fn hand_over(person: TestClient, id: Str, agent_id: Str) {
  person.send(Server.supervision.reassign(id, Seen.of(trip_of(person, id).agent_id), agent_id))
}

pub fn phone(person: TestClient, id: Str, outcome: Outcome, day: Date? = none, note: Note = "") {
  person.send(call_from(trip_of(person, id), outcome, day, note))
}

pub fn reopen_trip(person: TestClient, id: Str) { person.send(reopening(trip_of(person, id))) }

pub fn confirm_piece(person: TestClient, id: Str, name: Str, price: Price) {
  person.send(confirming(person, id, name, price))
}

pub fn take_back_piece(person: TestClient, id: Str, name: Str) {
  person.send(taking_back(person, id, name))
}

pub fn release_piece(person: TestClient, id: Str, name: Str) {
  person.send(releasing(person, id, name))
}

pub fn hold_piece_again(person: TestClient, id: Str, name: Str, until: Date) {
  person.send(Server.suppliers.hold_again(id, piece_named(person, id, name), until))
}

// ## Calls that aren't sent yet, so that a scene can let them go out of date

pub fn acceptance(person: TestClient, id: Str) -> ExportCall<()> {
  Server.answers.accept(id, Seen.of(offer_of(person, id)))
}

pub fn call_from(seen: ShownTrip, outcome: Outcome, day: Date?, note: Note = "") -> ExportCall<()> {
  Server.answers.log_call(seen.id, Seen.of(seen.promise), outcome, day, note)
}

pub fn reopening(seen: ShownTrip) -> ExportCall<()> {
  answer = Answer { status: seen.status, reopenings: seen.reopenings }
  Server.answers.reopen(seen.id, Seen.of(answer))
}

pub fn confirming(person: TestClient, id: Str, name: Str, price: Price) -> ExportCall<()> {
  Server.suppliers.confirm(id, piece_named(person, id, name), price, "")
}

pub fn taking_back(person: TestClient, id: Str, name: Str) -> ExportCall<()> {
  Server.suppliers.take_back(id, piece_named(person, id, name))
}

pub fn releasing(person: TestClient, id: Str, name: Str) -> ExportCall<()> {
  Server.suppliers.release(id, piece_named(person, id, name))
}

fn piece_named(person: TestClient, id: Str, name: Str) -> Seen<Piece> {
  seen_piece(trip_of(person, id), hold_named(person, id, name))
}

// The piece as a screen would show it if the trip looked like this.
pub fn seen_piece(seen: ShownTrip, hold: Hold) -> Seen<Piece> {
  Seen.of(Piece.on(seen.today, hold, seen.status, seen.reopenings))
}
