import calls { ExportCall }
import tasks
import server/scenarios { TestClient, kill, start, wait }
import ../share/hold { Terms }
import ../share/pricing { hotel }
import ./account { joined, signed_in }
import ./answers { acceptance, accepted_total, offer_of, reopen_trip }
import ./holds { change_hold, hold_named, lisbon }
import ./main { play }
import ./people { invited }
import ./trips { trip_of }
import ./history

with scenarios

pub fn accepted_lisbon(agent: TestClient) -> Text {
  id = lisbon(agent)
  agent.send(acceptance(agent, id))
  id
}

// The piece as a screen would show it if it were drawn now.
fn seen_piece(person: TestClient, id: Str, name: Str) -> Seen<Piece> {
  trip = trip_of(person, id)
  Seen.of(Piece.on(trip.today, hold_named(person, id, name), trip.status, trip.reopenings))
}

fn confirming(person: TestClient, id: Str, name: Str, price: Price) -> ExportCall<()> {
  Server.suppliers.confirm(id, seen_piece(person, id, name), price, "")
}

pub fn confirm_piece(person: TestClient, id: Str, name: Str, price: Price) {
  person.send(confirming(person, id, name, price))
}

pub fn confirmed_prices(person: TestClient, id: Str) -> List<Price> {
  person.send(Server.history.of_trip(id)).reversed().filter_map(entry => {
    :confirmed(_, confirmation) = entry.event else return none
    some(confirmation.price)
  })
}

test "only its agent or a supervisor confirms a piece, and only one that the customer agreed to" {
  play(() => {
    (ann, bo, admin) = (joined("ann"), joined("bo"), signed_in("admin"))
    (id, not_agreed) = (lisbon(ann), "The customer hasn't agreed to this piece.")
    expect confirm_piece(ann, id, "Flights", 400) fails e and e.message == not_agreed
    wait(24h * 5)
    ann.send(acceptance(ann, id))
    expect confirm_piece(ann, id, "Tram tour", 40) fails e and e.message == not_agreed
    expect confirm_piece(bo, id, "Flights", 400) fails e and e.kind is :forbidden
    expect confirm_piece(ann, id, "Flights", 399) fails e and e.field == "price"
    confirm_piece(ann, id, "Flights", 400)
    confirm_piece(admin, id, "Hotel", 800)
    expect confirm_piece(admin, id, "Hotel", 700) fails e
      and e.message == "This piece is already confirmed."
    expect confirmed_prices(ann, id) == [400, 800]
    expect accepted_total(ann, id) == some(15_255)
  })
}

test "a confirmation that was begun while the hold ran is refused after it, even at the same price" {
  play(() => {
    ann = joined("ann")
    id = lisbon(ann)
    change_hold(ann, id, Terms { ..hotel(), fallback: 600 })
    ann.send(acceptance(ann, id))
    late = confirming(ann, id, "Hotel", 600)
    wait(63h)
    expect ann.send(late) fails e and e.message.starts_with("The hold has ended")
  })
}

test "a confirmed piece stays through a reopening, and nobody can edit or remove it" {
  play(() => {
    (ann, (sue, _)) = (joined("ann"), invited("sue", :supervisor))
    id = accepted_lisbon(ann)
    confirm_piece(ann, id, "Hotel", 600)
    confirm_piece(ann, id, "Flights", 400)
    wait(24h * 9)
    reopen_trip(sue, id)
    expect offer_of(ann, id).total == 14_000
    for person in [ann, sue] {
      expect change_hold(person, id, Terms { ..hotel(), quantity: 9 }) fails e
        and e.message.starts_with("This piece is confirmed.")
      expect person.send(Server.holds.remove(id, Seen.of(hold_named(person, id, "Hotel")))) fails e
        and e.message.starts_with("This piece is confirmed.")
    }
  })
}

test "a confirmation from before a new acceptance is refused, and of two at once, one is saved" {
  play(() => {
    (ann, (sue, _)) = (joined("ann"), invited("sue", :supervisor))
    id = accepted_lisbon(ann)
    late = confirming(ann, id, "Hotel", 600)
    reopen_trip(sue, id)
    ann.send(acceptance(ann, id))
    expect ann.send(late) fails e and e.message.starts_with("The customer's answer has changed")

    (people, fresh) = ([copy ann, copy sue], confirming(ann, id, "Hotel", 600))
    replies = simulate(only: [], () => tasks.map(people, person => person.post_call(fresh)))
    winner = replies.find_where(reply => reply.status() == 200) else panic("neither was saved")
    expect replies[1 - winner].contains("This piece has changed since you saw it")
    expect confirmed_prices(ann, id) == [600]
  })
}

test "a confirmation is saved once, even if the server crashes or its disk fails" {
  play(() => {
    ann = joined("ann")
    id = accepted_lisbon(ann)
    (same_call, call) =
      (ann.with_header("idempotency-key", "rooms"), confirming(ann, id, "Hotel", 600))
    _ = simulate(() => same_call.post_call(call))
    same_call.send(call)
    kill()
    start([])
    expect hold_named(ann, id, "Hotel").is_confirmed() and confirmed_prices(ann, id) == [600]
  })
}
