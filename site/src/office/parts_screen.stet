// Every part that the counter sells, with a row for each version.
import calls
import fields
import icons { Icon }
import extra/data_table { DataTable }
import widgets/dialog
import widgets/menus
import ../../../share/catalogue { Dollars, Hand, Kind, Listing }
import ../../../src/account
import ../../../src/parts { ListedPart }
import ../controls { HandBadge, Pictured }
import ../frame { Shell }
import ../words { dollars }
import ./part_forms { CountForm, NewPartForm, PartEditor, version_in }

data Row {
  part_id: Text,
  listing: Listing,
  number: Text,
  name: Text,
  size: Text,
  kind: Kind,
  hand: Hand,
  price: Dollars,
  on_shelf: Int,
  wanted: Int,
}

Row is fields.Fields

fn rows_of(part: ListedPart) -> List<Row> {
  part.versions.map(version => Row {
    part_id: part.id,
    listing: part.listing,
    number: version.number,
    name: part.listing.name.english,
    size: part.listing.size,
    kind: part.kind,
    hand: version.hand,
    price: part.listing.price,
    on_shelf: version.on_shelf,
    wanted: version.wanted,
  })
}

fn columns() -> List<data_table.Column> {
  kinds = Kind.all.map(kind => data_table.FilterOption { value: kind.name, label: kind.label })
  [
    data_table.column("name", "Part", also_shows: ["size"]),
    data_table.column("number", "Number"),
    data_table.column("hand", "Hand"),
    data_table.column("kind", "Kind", options: kinds, hidden: true),
    data_table.column("price", "Price"),
    data_table.column("on_shelf", "On the shelf"),
    data_table.column("wanted", "On order"),
    data_table.actions_column("Actions"),
  ]
}

type OpenForm = nothing | new_part | editor(part_id: Text) | count(number: Text)

view PartsScreen() at "/parts" in Shell {
  live me = await Server.account.me()
  live listed = await Server.parts.list()
  live table = data_table.table(
    @listed.flat_map(rows_of),
    row => row.number,
    columns(),
    default_sort: "number",
  )
  var open = OpenForm.nothing

  <title>"Parts"</title>
  <header>
    <hgroup><h1>"Parts"</h1><p>"What the counter sells, and what's on the shelf."</p></hgroup>
    if @me.is_manager {
      <button class="primary" on.click={@open = :new_part}>"Add a part"</button>
    }
  </header>
  <DataTable table={@table} label="Parts" empty="There are no parts yet.">
    view cell(row, field) {
      match field {
        "name" => <Pictured kind={row.kind} hand={row.hand} title={row.name} detail={row.size}/>
        "number" => <code>{row.number}</code>
        "hand" => <HandBadge hand={row.hand}/>
        "price" => "{dollars(row.price)}"
        "wanted" if row.wanted > row.on_shelf => <span
          class="badge danger"
          title="More than the shelf has"
        >
          "{row.wanted}"
        </span>
        "kind" => "{row.kind.label}"
        "actions" => <PartMenu row={row} is_manager={@me.is_manager} open={edit @open}/>
        else => "{@table.cell_text(row, field)}"
      }
    }
  </DataTable>
  <PartForm open={@open} listed={@listed} on.close={@open = :nothing}/>
}

view PartMenu(row: Row, is_manager: Bool, edit open: OpenForm) {
  live decision = calls.deciding_on(row.listing)

  action delete() {
    skip if running

    detail = if row.hand == :either { "" } else { "Both its left and right versions will go." }
    if await dialog.confirm("Delete {row.name}?", detail, accept: "Delete", is_destructive: true) {
      await Server.parts.delete(row.part_id, @decision.seen)
    }
  }

  <menus.Menu class="ghost icon" aria-label="Actions for {row.number}">
    view label() { <Icon name={icons.ellipsis}/> }
    <menus.MenuItem on.click={@open = :count(row.number)}>"Count stock"</menus.MenuItem>
    if is_manager {
      <menus.MenuItem on.click={@open = :editor(row.part_id)}>"Edit"</menus.MenuItem>
      <menus.MenuItem on.click={delete()}>"Delete"</menus.MenuItem>
    }
  </menus.Menu>
}

view PartForm(open: OpenForm, listed: [ListedPart], on.close) {
  match open {
    :nothing => {}
    :new_part => <NewPartForm on.close={on.close()}/>
    :editor(id) => {
      part = listed.first_where(it => it.id == id) else return
      <PartEditor part={part} on.close={on.close()}/>
    }
    :count(number) => {
      version = version_in(listed, number) else return
      <CountForm key={number} version={version} on.close={on.close()}/>
    }
  }
}
