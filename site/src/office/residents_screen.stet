// Who lives where, and who is waiting to have their flat confirmed.
import calls
import fields
import locale
import extra/data_table { DataTable, Query }
import widgets/dialog
import widgets/relative_time { RelativeTime }
import ../../../share/building { Flat, Outline }
import ../../../share/search { Search }
import ../../../src/homes
import ../../../src/residents { Resident }
import ../frame { Shell }
import ../words { address_text }
import ./links { flat_link }

// Each flat's residents come in the order that they were confirmed.
fn by_flat(confirmed: [Resident]) -> Map<Flat, List<Resident>> {
  var found = Map<Flat, List<Resident>>()
  for resident in confirmed.sorted_by(it => it.since) {
    found.get_or_insert(resident.tenancy.flat, []).push(resident)
  }

  found
}

view ResidentsScreen() at "/residents" in Shell {
  live everyone = await Server.residents.list()
  live blocks = await Server.homes.blocks()
  live waiting = @everyone.filter(it => it.tenancy.standing == :waiting).sorted_by(it => it.since)
  live confirmed = @everyone.filter(it => it.tenancy.standing == :confirmed)
  live occupants = by_flat(@confirmed)

  <title>"Residents"</title>
  <hgroup>
    <h1>"Residents"</h1>
    <p>"Check each newcomer against the estate's register. They can then order for that flat."</p>
  </hgroup>
  <section>
    <h2>"Waiting"</h2>
    if @waiting.is_empty() { <p class="muted">"Nobody is waiting."</p> }
    <ul class="list">
      for resident in @waiting key resident.tenancy.id {
        <Newcomer resident={resident} occupants={@occupants.get(resident.tenancy.flat) else []}/>
      }
    </ul>
  </section>
  <section>
    <h2>"Confirmed"</h2>
    <Confirmed confirmed={@confirmed} blocks={@blocks}/>
  </section>
}

view Newcomer(resident: Resident, occupants: [Resident]) {
  live decision = calls.deciding_on(resident.tenancy)

  <li>
    <div>
      <strong>"{resident.name} · {address_text(resident.address)}"</strong>
      <small>"{resident.email}, " <RelativeTime at={resident.since} is_past={true}/></small>
      if not occupants.is_empty() {
        <Occupants newcomer={resident.name} occupants={occupants}/>
      }
    </div>
    <button
      class="primary"
      aria-label="Confirm {resident.name}"
      on.click={await Server.residents.confirm(@decision.seen)}
    >
      "Confirm"
    </button>
    <button
      aria-label="Turn down {resident.name}"
      on.click={await Server.residents.end(@decision.seen)}
    >
      "Turn down"
    </button>
  </li>
}

view Occupants(newcomer: Str, occupants: [Resident]) {
  <ul class="occupants" aria-label="Already in the flat that {newcomer} named">
    for occupant in occupants key occupant.tenancy.id {
      <li>
        <span>"{occupant.name}, confirmed here since {locale.moment_date(occupant.since)}"</span>
        <MoveOutButton
          resident={occupant}
          label="Move out {occupant.name} from the flat that {newcomer} named"
          look="small"
        />
      </li>
    }
  </ul>
}

fn is_found(search: Search, resident: Resident) -> Bool {
  search.finds(
    resident.address,
    "{resident.name} {resident.email} {locale.moment_date(resident.since)}",
  )
}

// The table filters its rows again, by words alone, and that can't be turned off. It would drop a
// row that's found by "12B", or in the other language. So each row has what was typed in
// `found_by`, and a column tells the table to look there, where every word matches.
data Row { resident: Resident, address: Text, found_by: Text }

Row is fields.Fields

fn rows_found(confirmed: [Resident], search: Search, typed: Str) -> List<Row> {
  found = confirmed.filter(resident => is_found(search, resident))
  found.map(resident => Row { resident, address: address_text(resident.address), found_by: typed })
}

fn columns() -> List<data_table.Column> {
  [
    data_table.column("resident.name", "Name"),
    data_table.column("address", "Flat", also_shows: ["found_by"]),  // That's searched, not drawn.
    data_table.column("resident.email", "Email"),
    data_table.column("resident.since", "Since"),
    data_table.actions_column("Actions", width: 110),
  ]
}

view Confirmed(confirmed: [Resident], blocks: [(Text, Outline)]) {
  var query = Query {}

  // A resident's row always has their block's name as it is today.
  live search = Search(@query, blocks, _ => false)
  live rows = rows_found(confirmed, @search, @query.search)
  live table = data_table.table(
    @rows,
    row => row.resident.tenancy.id,
    columns(),
    @query,
    default_sort: "resident.name",
    on.query: @query = value,
  )

  <DataTable table={@table} label="Residents" empty="Nobody has been confirmed yet.">
    view cell(row, field) {
      match field {
        "address" => <a href={flat_link(row.resident.address.flat)}>{row.address}</a>
        "resident.since" => "{locale.moment_date(row.resident.since)}"
        "actions" => <MoveOutButton
          resident={row.resident}
          label="Move out {row.resident.name}"
          look="small ghost"
        />
        else => "{@table.cell_text(row, field)}"
      }
    }
  </DataTable>
}

view MoveOutButton(resident: Resident, label: Str, look: Literal) {
  live decision = calls.deciding_on(resident.tenancy)

  action move_out() {
    skip if running

    detail = "They won't be able to order for this flat. The orders that they've placed will stay."
    if await dialog.confirm("Has {resident.name} moved out?", detail, accept: "Yes, move out") {
      await Server.residents.end(@decision.seen)
    }
  }

  <button class={look} aria-label={label} on.click={move_out()}>"Move out"</button>
}
