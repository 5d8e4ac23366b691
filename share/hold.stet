// A room, a flight or a tour that a supplier holds at a price until a stated date.
import fields
import time { Date }
import ./plan { Count, Name }

pub type Money = Decimal(2)

pub type Price = Money where 0 <= it <= 1_000_000, "Enter a price from 0 to 1,000,000."
pub type Reference = Text where it.char_count() <= 100, "Keep this to 100 characters."

pub table Kind | label: Str {
  room         | "Rooms"
  flight       | "Flight"
  tour         | "Tour"
}

// Both prices are for one of `quantity`. The hold lasts through the whole day of `held_until`.
pub data Terms {
  kind: Kind = :room,
  name: Name,
  supplier: Name,
  reference: Reference = "",
  quantity: Count = 1,
  price: Price,
  held_until: Date,
  fallback: Price? = none,
  is_essential: Bool = true,
}

// `price` is for one, and `number` is the supplier's, if they gave one.
pub data Confirmation { price: Price, number: Reference }

// What a supplier has been told. A released piece can be confirmed later, and is still released if
// that's taken back.
pub data Told { confirmation: Confirmation? = none, released_on: Date? = none }

pub data Hold {
  key id: Text,
  terms: Terms,
  told: Told = Told {},
  told_when_answered: Told = Told {},  // What `told` was at the customer's latest answer.
  told_changes: Int = 0,
}

pub Hold is fields.Fields

// Each change is counted, so that one that has been changed back can't pass for unchanged.
pub fn Hold.tell(edit self, take told: Told) {
  @told = told
  @told_changes += 1
}

// The hold as it was when the customer answered, whatever its supplier has been told since.
pub fn Hold.as_answered(self) -> Hold {
  Hold { ..self, told: @told_when_answered, told_changes: 0 }
}

// The most that one trip can have. They're saved together, so this keeps each change small.
pub const max_holds = 100

// A piece that expires with no fallback price is `lost` if it's essential, and otherwise `dropped`.
pub type Standing = confirmed | held | at_fallback | dropped | lost

pub fn Hold.standing(self, day: Date) -> Standing {
  spec has_ended = @told.released_on is not none or day > @terms.held_until
  spec is_expired = @told.confirmation is none and has_ended
  claim (result is :confirmed) == (@told.confirmation is not none)
  claim (result is :held) == (@told.confirmation is none and not has_ended)
  claim (result is :at_fallback) == (is_expired and @terms.fallback is not none)
  claim (result is :lost) == (is_expired and @terms.is_essential and @terms.fallback is none)

  if @is_confirmed() { return :confirmed }
  if @is_running(day) { return :held }
  if @terms.fallback is not none { return :at_fallback }
  if @terms.is_essential { :lost } else { :dropped }
}

pub fn Hold.is_confirmed(self) -> Bool { @told.confirmation is not none }

pub fn Hold.is_released(self) -> Bool { not @is_confirmed() and @told.released_on is not none }

// Whether it's still a hold on this day, and so has yet to expire.
pub fn Hold.is_running(self, day: Date) -> Bool {
  claim result == (@told == Told {} and day <= @terms.held_until)

  not @is_confirmed() and not @is_released() and day <= @terms.held_until
}

pub fn Hold.ends_on(self, day: Date) -> Bool { @is_running(day) and @terms.held_until == day }

// Whether the trip can't be booked once this hold has expired.
pub fn Terms.stops_trip(self) -> Bool { @is_essential and @fallback is none }

// The price of one on this day, or none if it can no longer be had.
pub fn Hold.price_on(self, day: Date) -> Price? {
  claim if @told.confirmation is some(confirmation) {
    result == confirmation.price
  } else if @told.released_on is none and day <= @terms.held_until {
    result == @terms.price
  } else {
    result == @terms.fallback
  }

  if @told.confirmation is some(confirmation) { return confirmation.price }
  if @is_running(day) { @terms.price } else { @terms.fallback }
}

// What this piece adds to the trip's total on this day.
pub fn Hold.cost_on(self, day: Date) -> Money {
  claim if @price_on(day) is some(price) { result == price * @terms.quantity } else { result == 0 }

  price: Money = @price_on(day) else 0
  price * @terms.quantity
}
