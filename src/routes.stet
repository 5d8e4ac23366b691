// The server's routes.
import server/backend
import server/http
import ./account
import ./account_mail
import ./agency
import ./answers
import ./call_list
import ./history
import ./holds
import ./people
import ./reset
import ./state { database }
import ./supervision
import ./supplier_list
import ./suppliers
import ./trip_list
import ./trips

pub fn config() -> http.Config {
  http.Config {
    logged_params: ["id"],  // The log shows each mutation's id, so it mustn't be a secret.
  }
}

// A file's add_routes serves its queries and mutations.
pub fn add(edit router: backend.Router) {
  account.add_routes(edit router)
  agency.add_routes(edit router)
  answers.add_routes(edit router)
  call_list.add_routes(edit router)
  history.add_routes(edit router)
  holds.add_routes(edit router)
  people.add_routes(edit router)
  reset.add_routes(edit router)
  supervision.add_routes(edit router)
  supplier_list.add_routes(edit router)
  suppliers.add_routes(edit router)
  trip_list.add_routes(edit router)
  trips.add_routes(edit router)
  backend.add_sign_out(edit router, database)
  router.background(() => account_mail.send_links(database))
}

// Says who sent each request.
pub fn identify(request: backend.Credentials) -> backend.Identity {
  backend.identify(request, database.members())
}
