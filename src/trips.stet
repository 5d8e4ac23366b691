// Starting a trip, and listing them all.
import fields
import server/backend { Tx, User }
import ../share/plan { Plan }
import ./account
import ./state { State, Trip }

pub data Listed { key id: Text, plan: Plan, agent: Text }

pub Listed is fields.Fields

export query list(_user: User, db: State) -> List<Listed> {
  db.trips.all().map(row => Listed {
    id: row.key(),
    plan: row.value().plan,
    agent: account.name_of(db, row.value().agent_id),
  })
}

export mutation start(edit db: State, edit tx: Tx, plan: Plan) -> Text {
  id = tx.new_id()
  db.trips.insert(id, Trip { plan, agent_id: tx.user_id })
  id
}
