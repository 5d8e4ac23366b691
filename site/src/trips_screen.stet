// Every trip at the agency.
import locale
import extra/data_table { DataTable }
import ../../src/trips
import ./layout { Shell }

view TripsScreen() at "/" in Shell {
  live trips = await Server.trips.list()
  live columns = [
    data_table.column("plan.group", "Group"),
    data_table.column("plan.destination", "Destination"),
    data_table.column("plan.departs", "Departs"),
    data_table.column("agent", "Agent"),
  ]
  live table = data_table.table(@trips, trip => trip.id, @columns)

  <title>"All trips"</title>
  <h1>"All trips"</h1>
  <DataTable table={@table} label="Trips" empty="There are no trips yet.">
    view cell(trip, field) {
      match field {
        "plan.departs" => "{locale.date(trip.plan.departs)}"
        else => "{@table.cell_text(trip, field)}"
      }
    }
  </DataTable>
}
