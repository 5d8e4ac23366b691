// Every trip at the agency, to search, filter and sort.
import icons { Icon }
import locale
import extra/data_table { DataTable, FilterOption, Query }
import ../../share/currency { Currency }
import ../../src/trip_list { Listed, Stage }
import ./layout { Shell }
import ./words

view TripsScreen(
  edit search: Text = "",
  edit filter: Text = "",
  edit sort: Text = "",
  edit page: Int = 1,
  edit page_size: Int = 25,
) at "/trips" in Shell {
  live query = Query {
    search: @search,
    filter: @filter,
    sort: @sort,
    page: @page,
    page_size: @page_size,
  }

  // This repeats `query`, since an awaited call's arguments can use only the view's parameters.
  live found = await Server.trip_list.list(Query {
    search: @search,
    filter: @filter,
    sort: @sort,
    page: @page,
    page_size: @page_size,
  })

  live stages = Stage.all.map(stage => FilterOption { value: stage.name, label: stage.label })
  live columns = [
    data_table.column("group", "Group", cell_class: "wrap"),
    data_table.column("destination", "Destination", cell_class: "wrap"),
    data_table.column("departs", "Departs"),
    data_table.column("travelers", "Travelers"),
    data_table.column("agent", "Agent", options: @found.agents),
    data_table.column("status", "Status", options: @stages),
    data_table.column("total", "Total"),
  ]
  live table = data_table.table(
    @found.page.rows,
    trip => trip.id,
    @columns,
    @query,
    server_total: @found.page.total,
    is_loading: @found.page.query != @query,
    on.query: (@search, @filter, @sort, @page, @page_size) = value.parts(),
  )

  <title>"All trips"</title>
  <header>
    <hgroup>
      <h1>"All trips"</h1>
      <p>"Search by group, destination, customer, supplier or a supplier's reference."</p>
    </hgroup>
    <a class="button primary" href="/new-trip"><Icon name={icons.plus}/>"New trip"</a>
  </header>
  <DataTable table={@table} label="Trips" empty="There are no trips yet.">
    view cell(trip, field) {
      match field {
        "group" => <a class="row-link title" href="/trips/{trip.id}">{trip.group}</a>
        "departs" => "{locale.date(trip.departs)}"
        "status" => <Status trip={trip}/>
        "total" => <Total trip={trip} currency={@found.currency}/>
        else => "{@table.cell_text(trip, field)}"
      }
    }
  </DataTable>
}

view Status(trip: Listed) {
  <div class="lines">
    <span
      class="badge"
      class.primary={trip.status is :open}
      class.success={trip.status is :accepted}
    >
      {trip.status.label}
    </span>
    if trip.progress is some(progress) { <small>{words.progress(progress)}</small> }
    if trip.shortfall is some(short) {
      <small class="warning short-of-seats">{words.shortfall(short)}</small>
    }
  </div>
}

view Total(trip: Listed, currency: Currency) {
  if trip.status is not :declined {
    <span class.danger={trip.total is none}>{words.total(trip.total, currency)}</span>
  }
}
