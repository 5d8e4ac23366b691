// Who may do what. Queries and mutations get their rows from these functions, and don't test the
// user themselves.
import calls
import server/backend { Staff, Tx, User }
import server/private_rows { Private }
import ../share/customer { Customer }
import ./roles { Role }
import ./state { State, Trip }

// Who is asking. Only this module can make one.
pub check Viewer { pub readonly id: Text, rank: Int }

pub fn viewer(user: User) -> Viewer { Viewer { id: user.id, rank: user.role } }

pub fn supervisor(staff: Staff) -> Viewer { Viewer { id: staff.id, rank: staff.role } }

// A mutation asks with its `tx`, since that's who `State.rules` will judge.
pub fn writer(tx: Tx) -> Viewer { Viewer { id: tx.user_id, rank: tx.role } }

fn Viewer.is_supervisor(self) -> Bool { @rank >= Role.supervisor.rank() }

pub type Action =
  | see
  | change_holds
  | handle_customer
  | tell_supplier
  | take_back
  | reopen
  | reassign

// Returns why someone may not do this, or none if they may. The first row that matches wins.
table refusal(action: Action, is_supervisor: Bool, is_own_trip: Bool, is_accepted: Bool) -> Str? {
  _                     | true | _     | _    => none
  :see or :change_holds | _    | _     | _    => none
  :reassign             | _    | _     | _    => "Only a supervisor can reassign a trip."
  :take_back            | _    | _     | _    => "Only a supervisor can take back a confirmation."
  :reopen               | _    | _     | true => "Only a supervisor can take back an acceptance."
  _                     | _    | true  | _    => none
  _                     | _    | false | _    => "Only this trip's agent or a supervisor can do that."
}

fn Viewer.refusal_of(self, action: Action, trip: Trip) -> Str? {
  refusal(action, @is_supervisor(), trip.agent_id == @id, trip.status is :accepted(_, _))
}

// The screens ask this, so that they offer only what the server would allow.
pub fn Viewer.may(self, action: Action, trip: Trip) -> Bool { @refusal_of(action, trip) is none }

// Returns the trip if the viewer may do `action` to it.
pub fn trip(db: State, viewer: Viewer, id: Str, action: Action) -> Trip {
  saved = db.trips.get(id) else fail calls.not_found("There's no such trip.")
  if viewer.refusal_of(action, saved) is some(reason) { fail calls.forbidden(reason) }
  saved
}

// The same, for what can only be done while the trip is waiting for an answer.
pub fn open_trip(db: State, viewer: Viewer, id: Str, action: Action) -> Trip {
  saved = trip(db, viewer, id, action)
  match saved.status {
    :open => saved
    :accepted(_, _) => fail calls.invalid("The customer has already accepted this trip.")
    :declined(_) => fail calls.invalid("The customer has declined this trip. Reopen it first.")
  }
}

// Looks inside a private row. Its owner is a trip, so it follows that trip to a new agent.
pub fn read_row<T>(db: State, viewer: Viewer, row: Private<T>) -> read T? {
  from row
  claim (result is not none)
    == (db.trips.row(row.owner) is some(owner)
      and (owner.agent_id == viewer.id or viewer.rank >= Role.supervisor.rank()))

  saved = try db.trips.get(row.owner)
  if not viewer.may(:handle_customer, saved) { return none }
  row.read(private_rows.read_as(row.owner))
}

// This is none for a colleague who may not see the trip's customer.
pub fn customer(db: State, viewer: Viewer, trip_id: Str) -> Customer? {
  row = try db.customers.get(trip_id)
  read_row(db, viewer, row)?.contact
}
