// Every trip at the agency, a page at a time.
import fields
import server/backend { User }
import ../share/plan { Plan }
import ./account
import ./state { State }

pub data Listed { key id: Text, plan: Plan, agent: Text }

pub Listed is fields.Fields

export query list(_user: User, db: State) -> List<Listed> {
  db.trips.all().map(row => Listed {
    id: row.key(),
    plan: row.value().plan,
    agent: account.name_of(db, row.value().agent_id),
  })
}
