// What a supervisor sees and does. Every export here takes `Staff`, which refuses an agent.
import calls { Seen }
import fields
import time { Date }
import server/backend { Now, Staff, Tx }
import server/members { Member }
import ../share/event { Event }
import ../share/pricing
import ./access
import ./account
import ./state { State, database }
import ./trips { ShownTrip }

// `pieces` are the essential ones that are lost after `last_day`, or that have been lost already.
pub data Risk { trip: ShownTrip, last_day: Date, pieces: List<Text> }

pub Risk is fields.Fields

// The open trips that lose an essential piece within `days`, counting today, or have lost one.
// Those that can still be saved come first.
export query at_risk(staff: Staff, db: State, now: Now, days: Int) -> List<Risk> {
  (viewer, today) = (access.supervisor(staff), db.agency.today(now))
  var risks = List<Risk>()
  for (id, trip) in db.open_trips() {
    last_day = pricing.first_loss(trip.holds) else continue
    if time.days_between(today, last_day) >= days { continue }
    going = trip.holds.filter(hold => {
      hold.terms.stops_trip()
        and (hold.terms.held_until == last_day or hold.terms.held_until < today)
    })

    risks.push(Risk {
      trip: trips.shown(db, viewer, id, trip, today),
      last_day,
      pieces: going.map(hold => hold.terms.name),
    })
  }

  risks.sort_by(risk => (risk.last_day < today, risk.last_day))
  risks
}

pub data Colleague { key id: Text, name: Text, open_trips: Int, can_take_trips: Bool }

// Everyone who can be given a trip, and anyone who has left with trips still open.
export query team(_staff: Staff) -> List<Colleague> {
  everyone = database.members().list().items.map(member => Colleague {
    id: member.id,
    name: account.name_of(database.state(), member.id),
    open_trips: database.state().trips.count_by(it => it.open, member.id),
    can_take_trips: is_working(member),
  })

  everyone.filter(it => it.can_take_trips or it.open_trips > 0)
}

fn is_working(member: Member) -> Bool { not member.disabled and not member.invited }

// `seen` is the id of the agent whom the supervisor meant to take the trip from.
export mutation reassign(
  _: Staff,
  edit db: State,
  edit tx: Tx,
  trip_id: Text,
  seen: Seen<Text>,
  agent_id: Text,
) {
  var trip = access.trip(db, access.writer(tx), trip_id, :reassign)
  seen.check_unchanged(trip.agent_id, message: "Someone else has just reassigned this trip.")
  if not (tx.members.get(agent_id) is some(member) and is_working(member)) {
    fail calls.invalid("They can't sign in, so they can't take a trip.", field: "agent_id")
  }

  if agent_id == trip.agent_id { return }
  event = Event.reassigned(account.name_of(db, trip.agent_id), account.name_of(db, agent_id))
  trip.agent_id = agent_id
  db.save_trip(edit tx, trip_id, trip, event)
}
