// The dates and pieces that every test builds its trips from.
import time { Date }
import ./hold { Confirmation, Hold, Price, Terms, Told }

pub fn date(text: Str) -> Date { Date.parse(text) else panic("that isn't a date") }

pub fn march(day: Int) -> Date { Date.of(2027, 3, day) else panic("that isn't in March") }

// These three make a trip of 6,000 + 8,000 + 910 = 14,910.
pub fn hotel() -> Terms {
  Terms {
    name: "Hotel",
    supplier: "Tivoli",
    quantity: 10,
    price: 600,
    held_until: march(3),
    fallback: 725.50,
  }
}

pub fn tram_tour() -> Terms {
  Terms {
    kind: :tour,
    name: "Tram tour",
    supplier: "Carris",
    quantity: 20,
    price: 45.50,
    held_until: march(5),
    is_essential: false,
  }
}

pub fn flights() -> Terms {
  Terms {
    kind: :flight,
    name: "Flights",
    supplier: "TAP",
    quantity: 20,
    price: 400,
    held_until: march(9),
  }
}

pub fn held(pieces: [Terms]) -> List<Hold> { pieces.map(terms => Hold { id: terms.name, terms }) }

pub fn confirmed(terms: Terms, price: Price) -> Hold {
  Hold { id: terms.name, terms, told: Told { confirmation: Confirmation { price, number: "" } } }
}

pub fn released(terms: Terms) -> Hold {
  Hold { id: terms.name, terms, told: Told { released_on: march(1) } }
}
