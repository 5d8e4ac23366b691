import ./hold { Price, Terms }
import ./samples { confirmed, date, flights, held, hotel, march, released, tram_tour }

fn three_holds() -> List<Hold> { held([flights(), hotel(), tram_tour()]) }

fn leaving(departs: Date) -> Plan {
  Plan { group: "Choir", destination: "Lisbon", departs, travelers: 20 }
}

test "a held price lasts through its date, and then the fallback applies" {
  expect total(three_holds(), march(3)) == some(14_910)
  expect total(three_holds(), march(4)) == some(16_165)
}

test "an optional piece with no fallback drops out, and an essential one stops the trip" {
  expect total(three_holds(), march(each(6, 9))) == some(15_255)
  expect total(three_holds(), march(10)) is none
}

test "a trip with nothing in it can't be booked" {
  expect total([], march(1)) is none
  expect total(held([tram_tour()]), march(6)) is none
}

test "the next expiry leaves out the holds that have already ended" {
  expect next_expiry(three_holds(), march(3)) == march(3)
  expect next_expiry(three_holds(), march(4)) == march(5)
  expect next_expiry(three_holds(), march(10)) is none
}

test "the staircase has a step after each expiry" {
  expect staircase(leaving(march(31)), three_holds(), march(1), march(20)) == [
    Step { first: march(1), last: march(3), total: 14_910 },
    Step { first: march(4), last: march(5), total: 16_165 },
    Step { first: march(6), last: march(9), total: 15_255 },
    Step { first: march(10), last: march(20), total: none },
  ]
}

test "the staircase stops at its last day, even the last that there is" {
  expect staircase(leaving(march(31)), three_holds(), march(4), march(4)).map(step => step.last)
    == [march(4)]
  expect staircase(leaving(march(31)), three_holds(), march(5), march(4)).is_empty()
  end = Date.of(9999, 12, 31) else never
  expect staircase(leaving(end), held([Terms { ..hotel(), held_until: end }]), march(1), end).size
    == 1
}

test "a deadline is past on the next day, unless the calendar has none" {
  expect day_past(march(3)) == march(4)
  expect day_past(date("9999-12-31")) == date("9999-12-31")
}

test "the staircase stops on the day that the group leaves" {
  expect staircase(leaving(march(4)), three_holds(), march(1), march(20)) == [
    Step { first: march(1), last: march(3), total: 14_910 },
    Step { first: march(4), last: march(4), total: 16_165 },
  ]
  expect staircase(leaving(march(4)), three_holds(), march(5), march(20)).is_empty()
}

test "a confirmed piece costs its confirmed price on every day, and makes no step" {
  holds = [confirmed(flights(), 400), confirmed(hotel(), 700)]
  expect next_expiry(holds, march(1)) is none
  expect staircase(leaving(march(31)), holds, march(1), march(20))
    == [Step { first: march(1), last: march(20), total: 15_000 }]
}

test "a released hold has expired, even on the day of its release" {
  holds = held([flights(), tram_tour()]) + [released(hotel())]
  expect total(holds, march(1)) == some(16_165)
  expect next_expiry(holds, march(1)) == march(5)
  expect total(held([hotel()]) + [released(tram_tour())], march(1)) == some(6_000)
  expect total(held([hotel()]) + [released(flights())], march(1)) is none
}

type Day = Int where 1 <= it <= 12
data Piece { price: Price, fallback: Price?, until: Day, is_essential: Bool }

// This works the total out again in whole cents, with none of the code above.
fn plain_total(pieces: [Piece], day: Int) -> Int? {
  var cents = 0, count = 0
  for piece in pieces {
    price = if day > piece.until { piece.fallback } else { some(piece.price) }
    if price is some(each_one) {
      cents += each_one.units * 10
      count += 1
    } else if piece.is_essential {
      return none
    }
  }

  if count > 0 { cents } else { none }
}

test "each day is on one step, at the total that a plain model gives" (
  pieces: List<Piece>,
  today: Day,
) {
  holds = held(pieces.map(piece => Terms {
    ..hotel(),
    price: piece.price,
    fallback: piece.fallback,
    held_until: march(piece.until),
    is_essential: piece.is_essential,
  }))

  steps = staircase(leaving(march(31)), holds, march(today), march(14))
  for day in today..=14 {
    covering = steps.filter(step => step.first <= march(day) <= step.last)
    expect covering.map(step => step.total?.units) == [plain_total(pieces, day)]
  }
}
