import ./samples { confirmed, flights, held, hotel, march, released, tram_tour }

test "waiting costs each rise since today, and a piece that goes isn't a saving" {
  holds = held([flights(), hotel(), tram_tour()])
  expect cost(holds, march(1), march(3)) == Cost { extra: 0, dropped: [], lost: [] }
  expect cost(holds, march(3), march(4)) == Cost { extra: 1_255, dropped: [], lost: [] }
  expect cost(holds, march(1), march(6)) == Cost { extra: 1_255, dropped: ["Tram tour"], lost: [] }
  expect cost(holds, march(6), march(10)) == Cost { extra: 0, dropped: [], lost: ["Flights"] }
}

test "a fallback price that's lower is a real saving" {
  expect cost(held([Terms { ..hotel(), fallback: 550 }]), march(1), march(4)).extra == -500
}

test "every piece that goes is named, even two with one name, but none that had gone already" {
  boat = Terms { ..tram_tour(), name: "Boat", held_until: march(4) }
  coach = Terms { ..flights(), name: "Coach", held_until: march(3) }
  holds = held([tram_tour(), flights(), boat, coach, flights()])
  expect cost(holds, march(3), march(10))
    == Cost { extra: 0, dropped: ["Tram tour", "Boat"], lost: ["Flights", "Coach", "Flights"] }
  expect cost(holds, march(5), march(9)) == Cost { extra: 0, dropped: ["Tram tour"], lost: [] }
}

test "waiting costs nothing for a piece that's confirmed, or released already" {
  holds = [
    confirmed(flights(), 400), confirmed(hotel(), 600), released(hotel()), released(tram_tour()),
  ]
  expect cost(holds, march(1), march(10)) == Cost { extra: 0, dropped: [], lost: [] }
}
