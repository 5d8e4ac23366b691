// The warning that a trip's flights have too few seats, on each screen that gives it.
import test_tabs { BrowserTab, css }
import server/scenarios { TestClient, becomes_true, wait }
import ../share/hold { Kind, Terms }
import ../share/plan { Count, Name, Plan }
import ../share/samples { flights, hotel, march, tram_tour }
import ./answers
import ./holds
import ./main { play }
import ./scenes {
  acceptance, accepted_lisbon, change_plan, choir, confirm_piece, invited, reopen_trip,
  take_back_piece, trip_with,
}

with scenarios, test_tabs

fn warnings(tab: BrowserTab, within: Str = "main") -> List<Text> {
  tab.texts(css("{within} .short-of-seats"))
}

// The Lisbon trip, reopened and changed to 24 travelers after its 20 seats were confirmed.
fn outgrown(agent: TestClient, supervisor: TestClient) -> Text {
  id = accepted_lisbon(agent)
  confirm_piece(agent, id, "Flights", 400)
  reopen_trip(supervisor, id)
  change_plan(agent, id, Plan { ..choir().plan, travelers: 24 })
  id
}

test "a group that has outgrown its seats is warned of, until it's booked and after" {
  set_time_limit(2m)
  play(() => {
    (ann, sue) = (invited("ann"), invited("sue", :supervisor))
    id = outgrown(ann, sue)
    tab = ann.open_tab("/trips/{id}")
    tab.resize(360, 740)
    expect warnings(tab) == ["20 seats for 24 travelers"]
    tab.click("They accept")
    expect warnings(tab, "dialog") == ["20 seats for 24 travelers"]
    expect not tab.overflows_horizontally(css("dialog[open]"))
    tab.click("Accept at $15,092")

    confirm_piece(ann, id, "Hotel", 600)
    confirm_piece(ann, id, "Tram tour", 45.50)
    for address in ["/trips/{id}", "/trips"] {
      tab.visit(address)
      expect tab.is_visible("Booked") and warnings(tab) == ["20 seats for 24 travelers"]
      expect not tab.overflows_horizontally(css("html"))
    }
  })
}

test "the warning outlasts the confirmation, and goes when more seats are held" {
  play(() => {
    (ann, bo, sue) = (invited("ann"), invited("bo"), invited("sue", :supervisor))
    id = outgrown(ann, sue)
    take_back_piece(sue, id, "Flights")
    tab = ann.open_tab("/trips/{id}")
    expect warnings(tab) == ["20 seats for 24 travelers"]
    bo.send(Server.holds.add(id, Terms { ..flights(), name: "More", quantity: 4, price: 450 }))
    expect becomes_true(5s, () => tab.texts(css(".stats dd"))[0] == "$16,892")
    expect warnings(tab) == []
  })
}

test "seats that drop out are missed, unless they were agreed, and rooms and tours aren't counted" {
  set_time_limit(2m)
  play(() => {
    ann = invited("ann")
    seats = Terms { ..flights(), quantity: 12 }
    extra = Terms { ..seats, quantity: 8, price: 450, held_until: march(2), is_essential: false }
    (open, agreed) = (trip_with(ann, [seats, extra]), trip_with(ann, [seats, extra]))
    by_road = trip_with(ann, [hotel(), Terms { ..tram_tour(), quantity: 1 }])
    wait(24h)
    ann.send(acceptance(ann, agreed))
    tab = ann.open_tab("/trips/{open}")
    expect tab.texts(css(".stats dd"))[0] == "$8,400" and warnings(tab) == []

    wait(15h)  // It's now just past midnight.
    expect becomes_true(20s, () => tab.texts(css(".stats dd"))[0] == "$4,800")
    expect warnings(tab) == ["12 seats for 20 travelers"]
    for address in ["/trips/{agreed}", "/trips/{by_road}", "/trips"] {
      tab.visit(address)
      expect warnings(tab) == []
    }
  })
}

test "a flight that's cut to one seat is warned of only once the other flight has gone" {
  play(() => {
    ann = invited("ann")
    tab = ann.open_tab(
      "/trips/{trip_with(ann, [flights(), Terms { ..flights(), name: "Charter" }])}"
    )
    tab.click("Edit Flights")
    tab.type("How many", "1")
    tab.click("Save")
    expect tab.texts(css(".stats dd"))[0] == "$8,400" and warnings(tab) == []
    wait(1s)
    tab.click("Remove Charter")
    tab.click("Remove")
    expect warnings(tab) == ["1 seat for 20 travelers"]
  })
}

// ## Any trip

// What has become of a piece by March 2.
type Fate = held | at_fallback | dropped | lost
type Ending = open | accepted_before | accepted_after | declined
type Quantity = Count where 7 <= it <= 13

data Drawn { kind: Kind, quantity: Quantity, fate: Fate }

type Pieces = List<Drawn> where it.size <= 3

fn Drawn.terms(self, number: Int) -> Terms {
  Terms {
    ..flights(),
    kind: @kind,
    name: Name.of("Piece {number}") else never,
    quantity: @quantity,
    held_until: march(if @fate is :held { 9 } else { 1 }),
    fallback: if @fate is :at_fallback { 500 } else { none },
    is_essential: @fate is not :dropped,
  }
}

// What a trip for 20 that has these pieces should say. It's written from NOTES.md.
fn due_warnings(pieces: [Drawn]) -> List<Text> {
  seats = pieces.filter(it => it.kind is :flight).sum(it => Int(it.quantity))
  if 0 < seats < 20 { ["{seats} seats for 20 travelers"] } else { [] }
}

fn check_screens(pieces: [Drawn], ending: Ending) {
  remaining = pieces.filter(it => it.fate is :held | :at_fallback)
  can_book = not remaining.is_empty() and pieces.all(it => it.fate is not :lost)
  play(() => {
    ann = invited("ann")
    id = trip_with(ann, List.filled_by(pieces.size, i => pieces[i].terms(i)))
    var agreed = List<Drawn>()
    if ending is :accepted_before and not pieces.is_empty() {
      ann.send(acceptance(ann, id))
      agreed.extend(pieces)
    }

    wait(24h)
    tab = ann.open_tab("/trips/{id}")
    if agreed.is_empty() and can_book {
      expect warnings(tab) == due_warnings(remaining)
      tab.click("They accept")
      expect warnings(tab, "dialog") == due_warnings(remaining)
      if ending is :accepted_after {
        tab.click(css("dialog[open] .primary"))
        agreed.extend(remaining)
      }
    }

    if ending is :declined { ann.send(Server.answers.decline(id, "")) }
    for i, piece in pieces {
      if agreed.has(piece) { confirm_piece(ann, id, "Piece {i}", 400) }
    }

    is_on_offer = agreed.is_empty() and can_book and ending is :open
    tab.visit("/trips/{id}")
    expect warnings(tab) == due_warnings(if is_on_offer { remaining } else { agreed })
    tab.visit("/trips")
    expect tab.is_visible("Booked") == not agreed.is_empty()
    expect warnings(tab) == due_warnings(agreed)
  })
}

test "each screen warns just when the flights on offer or agreed are too few" (
  pieces: Pieces,
  ending: Ending,
) {
  set_time_limit(5m)
  check_screens(pieces, ending)
}

// Drawn trips seldom come to just 19 or 20 seats.
test "a second flight makes up the seats only if it's large enough and still in the trip" {
  set_time_limit(5m)
  second = Drawn {
    kind: :flight,
    quantity: each(7, 8),
    fate: each(Fate.held, :at_fallback, :dropped, :lost),
  }

  check_screens(
    [Drawn { kind: :flight, quantity: 12, fate: :held }, second],
    each(Ending.open, :accepted_before, :accepted_after, :declined),
  )
}
