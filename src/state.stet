// What the server saves, and the rules that it follows. Rows are held in memory, and each change is
// synced to a log on disk before the reply is sent.
import time { Date }
import tzdata
import server/members
import server/saved_state
import server/store
import ../share/currency { Currency }
import ../share/plan { Plan }
import ./roles { Role }

// A form shows the message that follows each `where`.
pub type UserName = Text
  where not it.is_blank() and it.char_count() <= 100, "Enter a name of up to 100 characters."

// The time zone is none until an admin has chosen one.
pub data Agency { time_zone: Text? = none, currency: Currency = :usd }

// Holds expire by the agency's calendar, wherever the server or the agent may be.
pub fn Agency.today(self, now: Moment) -> Date {
  zone = tzdata.load(@time_zone else "UTC") else panic("only a known time zone is saved")
  zone.to_local(now).date
}

pub data Trip { plan: Plan, agent_id: Text }

pub type State {
  pub agency: Agency = Agency {},

  // By user id. Show these to others, and not email addresses.
  pub names: store.Table<Text, UserName> = store.Table(),
  pub trips: store.Table<Text, Trip> = store.Table(),  // by id
}

pub State is store.Tables

pub const database = saved_state.Database<State>.new()

// Users sign in with an email address that they've shown is theirs. Their session is in a cookie.
pub const store_options: saved_state.Options = saved_state.Options {
  members: members.Options {
    token_transport: :cookie,
    names: :confirmed_emails,
    // So that an admin who leaves can be removed by another. Any admin can then demote or disable
    // the rest, so say that in your README.
    top_role: Role.admin.rank(),
  },
}

pub State is saved_state.Stored {
  keeps_members = true
  keeps_jobs = true
  staff_role = Role.supervisor.rank()  // The lowest rank for an export that takes `Staff`.

  // This runs after every change, whichever mutation, job or sign-up made it. If a rule is broken,
  // nothing is saved. To add a rule, copy one of these, and test it in state.tests.
  fn rules(before: State, after: State, edit tx: saved_state.Tx) {
    // A new table won't compile until it's listed here. Give it a rule, or write `name: _`.
    State { agency, names, trips } = after

    only_own_name = names.all_changes(before.names, (member_id, _, _) => member_id == tx.user_id)
    tx.guard_rule(
      "only a supervisor can set someone else's name",
      only_own_name or tx.role >= Role.supervisor.rank(),
    )

    settings_by_admin = agency == before.agency or tx.role >= Role.admin.rank()
    tx.guard_rule("only an admin changes the agency's settings", settings_by_admin)

    same_currency = agency.currency == before.agency.currency or before.trips.size() == 0
    tx.guard_rule("the currency is fixed once there's a trip", same_currency)

    none_removed = trips.all_changes(before.trips, (_, _, trip) => trip is not none)
    tx.guard_rule("no trip is ever deleted", none_removed)
  }
}
