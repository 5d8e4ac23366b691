import calls { Edit, Seen }
import server/access_test
import server/scenarios { TestClient, anonymous }
import server/two_worlds
import ../share/event { Note }
import ../share/hold { Terms }
import ../share/samples { flights, hotel, march }
import ./account
import ./answers
import ./call_list
import ./holds
import ./main { play }
import ./people
import ./scenes {
  acceptance, call_from, change_hold, choir, confirm_piece, hand_over, hold_named, hold_piece_again,
  id_of, invited, lisbon, phone, release_piece, reopen_trip, set_up_agency, signed_in,
  take_back_piece, trip_of,
}
import ./trips { Details }
import ./user_names { UserName }

// This fails if a user can see or change what's another's, or use what's only for staff. It finds
// each export by itself. The whole agency shares its trips and their holds, so those are listed.
test "each route keeps users apart" with scenarios {
  set_time_limit(5m)
  access_test.run(play, set_up_users, [
    :shared("/_calls/account/join"),
    :shared("/_calls/reset/*"),
    :shared("/_calls/call_list/calls"),
    :shared("/_calls/holds/*"),
    :shared("/_calls/supplier_list/list"),
    :shared("/_calls/suppliers/hold_again"),
    :shared("/_calls/trip_list/list"),
    :shared("/_calls/trips/one"),
  ])
}

// The test above lets a `:shared` route send anything. Each of these plays a scene twice, changing
// only a secret, and fails if any route then sends an outsider something different.
test "only a supervisor can tell what an agent's email address is" with scenarios {
  set_time_limit(5m)
  two_worlds.run(play, worlds => {
    (admin, bo) = (signed_in("admin"), invited("bo"))
    _ = worlds.secretly_either(
      owner: admin,
      outsiders: [bo, anonymous()],
      () => admin.post_call(Server.people.invite("Ann", "ann@example.com", :agent)),
      () => admin.post_call(Server.people.invite("Ann", "amy@example.com", :agent)),
    )
    try_exact_calls(bo, admin.send(Server.trips.start(choir())))
  })
}

test "a colleague can't tell who a trip's customer is" with scenarios {
  set_time_limit(5m)
  two_worlds.run(play, worlds => {
    (ann, bo) = (invited("ann"), invited("bo"))
    other = Details { ..choir(), customer: Customer { name: "Nuno", phone: "555-0111" } }
    _ = worlds.secretly_either(
      owner: ann,
      outsiders: [bo, anonymous()],
      () => ann.post_call(Server.trips.start(choir())),
      () => ann.post_call(Server.trips.start(other)),
    )
    try_exact_calls(bo, ann.send(Server.call_list.calls(false)).trips[0].id)
  })
}

test "a colleague can't tell what a customer said" with scenarios {
  set_time_limit(5m)
  two_worlds.run(play, worlds => {
    (ann, bo) = (invited("ann"), invited("bo"))
    id = ann.send(Server.trips.start(choir()))
    seen = trip_of(ann, id)
    _ = worlds.secretly_either(
      owner: ann,
      outsiders: [bo, anonymous()],
      () => ann.post_call(call_from(seen, :deciding, none, "Would pay more")),
      () => ann.post_call(call_from(seen, :deciding, none, "Has a rival quote")),
    )
    try_exact_calls(bo, id)
  })
}

// two_worlds makes up an outsider's other calls by itself, but can't find arguments for these.
fn try_exact_calls(outsider: TestClient, trip_id: Str) {
  expect reopen_trip(outsider, trip_id) fails e and e.kind is :forbidden
  expect set_up_agency(outsider, "Asia/Tokyo") fails e and e.kind is :forbidden
  _ = outsider.send(Server.account.rename(Edit.of("bo", "Bo")))
}

// What a supervisor may use comes after `except`, so a route that's added later is refused too.
const only_for_admins = """
  /_calls/agency/* /_calls/people/* except /_calls/people/list /_calls/people/invite /_calls/people/withdraw
  /_calls/people/set_disabled
  """

// This is called for each of two users, on one server. If the test can't make an export work, it
// prints a line to add here, and a release waits for that.
fn set_up_users(name: Str) -> access_test.Customer {
  (user, signed_out, admin) = (invited(name), invited("old-{name}"), signed_in("admin"))
  expect signed_out.post("/_calls/sign_out", "").status() == 204
  (clerk, leaver) = (invited("clerk-{name}", :supervisor), invited("left-{name}", :supervisor))
  leaver_id = id_of("left-{name}")
  agent_name = UserName.of("Agent {name}") else never
  _ = user.send(Server.account.rename(Edit.of(user.send(Server.account.my_name()), agent_name)))
  trip_id = work_on_a_trip(user, name)
  hand_over(admin, lisbon(user), leaver_id)
  take_back_piece(clerk, trip_id, "Flights")
  access_test.Customer {
    people: [user],
    staff: [copy admin, copy clerk],  // They may see every user's data.
    staff_only: [
      "/_calls/agency/*", "/_calls/people/*", "/_calls/supervision/*",
      "/_calls/suppliers/take_back",
    ],
    refused: [(signed_out, "/_calls/account/my_name"), (clerk, only_for_admins)],
    leavers: [(leaver, admin.new_call(Server.people.set_disabled(leaver_id, true)))],
  }
}

// These calls have to agree with what's saved, so the test can't make them up.
fn work_on_a_trip(agent: TestClient, name: Str) -> Text {
  details = Details { ..choir(), customer: Customer { name: "{name}'s customer" } }
  id = agent.send(Server.trips.start(choir()))
  _ = agent.send(Server.trips.update(id, Edit.of(choir(), details)))
  for terms in [flights(), hotel()] { agent.send(Server.holds.add(id, terms)) }
  change_hold(agent, id, Terms { ..hotel(), quantity: 9 })
  agent.send(Server.holds.remove(id, Seen.of(hold_named(agent, id, "Hotel"))))
  phone(agent, id, :deciding, note: Note.of("{name} says maybe") else never)
  agent.send(Server.answers.decline(id, "{name} says no"))
  release_piece(agent, id, "Flights")
  reopen_trip(agent, id)
  hold_piece_again(agent, id, "Flights", march(9))
  agent.send(acceptance(agent, id))
  confirm_piece(agent, id, "Flights", 400)
  id
}
