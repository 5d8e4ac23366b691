// Every trip at the agency.
import locale
import extra/data_table { DataTable }
import ../../src/trip_list
import ./layout { Shell }

view TripsScreen() at "/trips" in Shell {
  live trips = await Server.trip_list.list()
  live columns = [
    data_table.column("plan.group", "Group"),
    data_table.column("plan.destination", "Destination"),
    data_table.column("plan.departs", "Departs"),
    data_table.column("agent", "Agent"),
  ]
  live table = data_table.table(@trips, trip => trip.id, @columns)

  <title>"All trips"</title>
  <header><h1>"All trips"</h1><a class="button primary" href="/new-trip">"New trip"</a></header>
  <DataTable table={@table} label="Trips" empty="There are no trips yet.">
    view cell(trip, field) {
      match field {
        "plan.group" => <a class="row-link" href="/trips/{trip.id}">{trip.plan.group}</a>
        "plan.departs" => "{locale.date(trip.plan.departs)}"
        else => "{@table.cell_text(trip, field)}"
      }
    }
  </DataTable>
}
