// What the suppliers of answered trips have yet to be told.
import icons { Icon }
import locale
import time { Date }
import extra/data_table
import ../../share/currency { Currency }
import ../../share/hold { Money }
import ../../src/supplier_list { SupplierList, SupplierRow }
import ./confirmation_dialog { ConfirmationDialog }
import ./layout { Shell }
import ./pieces { PieceName }
import ./supplier_buttons { ReleaseButton, TakeBackButton }
import ./whose_switch { WhoseSwitch }
import ./words

table Part | heading: Str | date_label: Str {
  confirm  | "To confirm" | "Deadline"
  cancel   | "To cancel"  | "Departs"
  release  | "To release" | "Held until"
}

fn part_of(row: SupplierRow) -> Part {
  match row.errand {
    :confirm(_, _) => :confirm
    :cancel => :cancel
    :release => :release
  }
}

view SuppliersScreen(everyone: Bool = false) at "/suppliers" in Shell {
  live list = await Server.supplier_list.list(everyone)
  var confirming: SupplierRow? = none

  <title>"Suppliers"</title>
  <header>
    <hgroup>
      <h1>"Suppliers"</h1>
      <p>"{locale.date(@list.today, :full)}"</p>
    </hgroup>
    <WhoseSwitch label="Whose suppliers" screen="/suppliers" everyone={everyone}/>
  </header>
  if @list.rows.is_empty() {
    <div class="empty">
      <Icon name={icons.handshake}/>
      <p>"There's nothing to confirm, cancel or release."</p>
    </div>
  }
  for part in Part.all if @list.rows.any(row => part_of(row) == part) {
    <PartTable list={@list} part={part} shows_agent={everyone} on.confirm={@confirming = value}/>
  }

  // This isn't in the piece's row, so that it can say what happened if that row goes.
  if @confirming is some(opened) {
    <ConfirmationDialog
      key={opened.piece.hold.id}
      trip_id={opened.trip_id}
      group={opened.group}
      opened_with={opened.piece}
      current={@list.rows.first_where(row => row.piece.hold.id == opened.piece.hold.id)?.piece}
      today={@list.today}
      currency={@list.currency}
      on.close={@confirming = none}
    />
  }
}

// The order is the point, so no column sorts.
view PartTable(list: SupplierList, part: Part, shows_agent: Bool, on.confirm: SupplierRow) {
  live rows = list.rows.filter(row => part_of(row) == part)
  live columns = [
    data_table.column("group", "Trip", sortable: false, cell_class: "wrap"),
    data_table.column("piece", "Piece", cell_class: "wrap", has_data: false),
    data_table.column("date", part.date_label, has_data: false),
    data_table.column("cost", "If it's missed", cell_class: "wrap", has_data: false),
    data_table.actions_column("Record", width: 144),
  ].filter(column => part is :confirm or column.field != "cost")
  live table = data_table.table(@rows, row => row.piece.hold.id, @columns)

  <section class="errands to-{part.name}">
    <h2>{part.heading}</h2>
    <data_table.Table table={@table} label={part.heading}>
      view cell(row, field) {
        terms = row.piece.hold.terms
        match field {
          "group" => <div class="lines">
            <a class="title" href="/trips/{row.trip_id}">{row.group}</a>
            if shows_agent { <small>{row.agent}</small> }
          </div>
          "piece" => <div class="lines">
            <PieceName terms={terms}/>
            if row.piece.hold.told.confirmation is some(confirmation) {
              <small>{words.confirmation(terms, confirmation, list.currency)}</small>
            }
          </div>
          "date" => <When row={row} today={list.today}/>
          "cost" => if row.errand is :confirm(due, rise) {
            <CostOfMissing row={row} due={due} rise={rise} currency={list.currency}/>
          }
          else => <RecordButton row={row} on.confirm={on.confirm(row)}/>
        }
      }
    </data_table.Table>
    if @table.page_count > 1 { <data_table.Footer table={@table}/> }
  </section>
}

view When(row: SupplierRow, today: Date) {
  live held_until = row.piece.hold.terms.held_until

  <div class="lines">
    match row.errand {
      :confirm(due, _) => {
        <span>{words.day(due, today)}</span>
        if due < today {
          <small class="badge danger">"Overdue"</small>
        } else {
          <small class.danger={due == today}>{words.due(due, today)}</small>
        }
      }
      :cancel => <span>{words.day(row.departs, today)}</span>
      :release => {
        <span>{words.day(@held_until, today)}</span>
        <small>{words.countdown(@held_until, today)}</small>
      }
    }
  </div>
}

view CostOfMissing(row: SupplierRow, due: Date, rise: Money, currency: Currency) {
  live hold = row.piece.hold

  <div class="lines">
    if due == row.departs and @hold.is_running(due) {
      <strong class="danger">"The group leaves without it"</strong>
    } else if @hold.terms.fallback is none {
      <strong class.danger={@hold.terms.is_essential}>"Lost"</strong>
    } else {
      <strong>
        if rise == 0 { "No extra cost" } else { "{words.difference(rise, currency)}" }
      </strong>
    }
    if not row.piece.is_running { <small>"Its hold has ended"</small> }
  </div>
}

view RecordButton(row: SupplierRow, on.confirm) {
  live what = "{row.piece.hold.terms.name} for {row.group}"

  if not row.may_record {
    if row.errand is :cancel { <small class="muted">"Ask a supervisor"</small> }
    return
  }
  match row.errand {
    :confirm(_, _) => <button class="small" aria-label="Confirm {@what}" on.click={on.confirm()}>
      "Confirm"
    </button>
    :cancel => <TakeBackButton trip_id={row.trip_id} piece={row.piece} label="Take back {@what}"/>
    :release => <ReleaseButton trip_id={row.trip_id} piece={row.piece} label="Release {@what}"/>
  }
}
