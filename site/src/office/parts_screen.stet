// Every part that the counter sells, with a row for each version.
import fields
import extra/data_table { DataTable }
import ../../../share/catalogue { Dollars }
import ../../../src/parts { ListedPart }
import ../frame { Shell }
import ../words { dollars, hand_name }

data Row { number: Text, name: Text, size: Text, kind: Text, hand: Text, price: Dollars }

Row is fields.Fields

fn rows_of(part: ListedPart) -> List<Row> {
  listing = part.listing
  part.versions.map(version => Row {
    number: version.number,
    name: listing.name.english,
    size: listing.size,
    kind: part.kind.label,
    hand: hand_name(version.hand),
    price: listing.price,
  })
}

view PartsScreen() at "/parts" in Shell {
  live listed = await Server.parts.list()
  live columns = [
    data_table.column("name", "Part", also_shows: ["size"]),
    data_table.column("number", "Number"),
    data_table.column("hand", "Hand"),
    data_table.column("kind", "Kind", filter: true),
    data_table.column("price", "Price"),
  ]
  live table =
    data_table.table(@listed.flat_map(rows_of), row => row.number, @columns, default_sort: "number")

  <title>"Parts"</title>
  <header>
    <hgroup><h1>"Parts"</h1><p>"What the counter sells."</p></hgroup>
  </header>
  <DataTable table={@table} label="Parts" empty="There are no parts yet.">
    view cell(row, field) {
      match field {
        "price" => "{dollars(row.price)}"
        else => "{@table.cell_text(row, field)}"
      }
    }
  </DataTable>
}
