// A room, a flight or a tour that a supplier holds at a price until a stated date.
import fields
import time { Date }
import ./plan { Count, Name }

pub type Money = Decimal(2)

pub type Price = Money where 0 <= it <= 1_000_000, "Enter a price from 0 to 1,000,000."
pub type Reference = Text where it.char_count() <= 100, "Keep this to 100 characters."

pub table Kind | label: Str {
  room         | "Rooms"
  flight       | "Flight"
  tour         | "Tour"
}

// Both prices are for one of `quantity`. The hold lasts through the whole day of `held_until`.
pub data Terms {
  kind: Kind = :room,
  name: Name,
  supplier: Name,
  reference: Reference = "",
  quantity: Count = 1,
  price: Price,
  held_until: Date,
  fallback: Price? = none,
  is_essential: Bool = true,
}

pub data Hold { key id: Text, terms: Terms }

pub Hold is fields.Fields

// The most that one trip can have. They're saved together, so this keeps each change small.
pub const max_holds = 100

// A piece that expires with no fallback price is `lost` if it's essential, and otherwise `dropped`.
pub type Standing = held | at_fallback | dropped | lost

pub fn Terms.standing(self, day: Date) -> Standing {
  claim (result is :held) == (day <= @held_until)
  claim (result is :at_fallback) == (day > @held_until and @fallback is not none)
  claim (result is :lost) == (day > @held_until and @is_essential and @fallback is none)

  if day <= @held_until { return :held }
  if @fallback is not none { return :at_fallback }
  if @is_essential { :lost } else { :dropped }
}

// Whether the trip can't be booked once this hold has expired.
pub fn Terms.stops_trip(self) -> Bool { @is_essential and @fallback is none }

// The price of one on this day, or none if it can no longer be had.
pub fn Terms.price_on(self, day: Date) -> Price? {
  claim if day <= @held_until { result == @price } else { result == @fallback }

  if @standing(day) is :held { @price } else { @fallback }
}

// What this piece adds to the trip's total on this day.
pub fn Terms.cost_on(self, day: Date) -> Money {
  claim if @price_on(day) is some(price) { result == price * @quantity } else { result == 0 }

  price: Money = @price_on(day) else 0
  price * @quantity
}
