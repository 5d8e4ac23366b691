// The agency's time zone, which decides when a hold expires, and its currency.
import calls { Edit }
import time { Date }
import tzdata
import server/backend { Staff, Tx }
import ../share/currency { Currency }
import ./roles
import ./state { Agency, State }

pub data Settings { time_zone: Text?, currency: Currency }
pub data Setup { settings: Settings, is_currency_fixed: Bool }

fn settings_of(db: State) -> Settings {
  Settings { time_zone: db.agency.time_zone, currency: db.agency.currency }
}

export query setup(staff: Staff, db: State) -> Setup {
  roles.check_at_least(staff.role, :admin)
  Setup { settings: settings_of(db), is_currency_fixed: db.trips.size() > 0 }
}

export query time_zones(staff: Staff) -> List<Text> {
  roles.check_at_least(staff.role, :admin)
  tzdata.names()
}

export mutation save(_: Staff, edit db: State, edit tx: Tx, change: Edit<Settings>) -> Settings {
  roles.check_at_least(tx.role, :admin)
  Settings { time_zone, currency } = change.over(settings_of(db))
  if tzdata.load(time_zone else "") is none {
    fail calls.invalid("Choose a time zone from the list.", field: "time_zone")
  }

  if currency != db.agency.currency and db.trips.size() > 0 {
    fail calls.invalid(
      "Nothing was saved. Trips are already priced in {db.agency.currency.code}, so the currency can't be changed."
    )
  }

  chosen = Agency { time_zone, currency }
  (there, here) = (chosen.today(tx.now), db.agency.today(tx.now))
  if there != here and db.trips.size() > 0 {
    fail calls.invalid(
      "It's {in_words(there)} in that time zone, but {in_words(here)} at the agency. Try again when the dates agree.",
      field: "time_zone",
    )
  }

  db.agency = chosen
  settings_of(db)
}

fn in_words(date: Date) -> Text { "{time.month_names[date.month - 1]} {date.day}" }
