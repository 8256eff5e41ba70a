// The parts that cancelled and switched orders have left in the collection box, and those that were
// taken back and weren't written off then.
import extra/data_table { DataTable, Query, ServerPage }
import ../../../src/leftovers { ListedLeftover }
import ../words { address_text }
import ./part_picker { ItemCell }

fn columns() -> List<data_table.Column> {
  [
    data_table.column("order", "Order", sortable: false),
    data_table.column("flat", "Flat", sortable: false, cell_class: "wrap"),
    data_table.column("part", "Part", sortable: false, cell_class: "wrap"),
    data_table.column("quantity", "Qty", sortable: false),
    data_table.actions_column("Actions", width: 116),
  ]
}

pub view PutBackTab(found: ServerPage<ListedLeftover>, query: Query, on.query: Query) {
  live table = data_table.table(
    found.rows,
    line => "{line.order_number}/{line.place}",
    columns(),
    query,
    server_total: found.total,
    is_loading: found.query != query,
    on.query: on.query(value),
  )

  <DataTable table={@table} label="Parts to put back" empty="There's nothing to put back.">
    view cell(line, field) { <LineCell line={line} field={field}/> }
  </DataTable>
}

view LineCell(line: ListedLeftover, field: Str) {
  match field {
    "order" => <a class="order-link" href="/orders/{line.order_number}">"{line.order_number}"</a>
    "flat" => "{address_text(line.address)}"
    "part" => <ItemCell item={line.item}/>
    "quantity" => "{line.quantity}"
    else => <LineButton line={line}/>
  }
}

view LineButton(line: ListedLeftover) {
  live parts = "{line.quantity} × {line.item.number} from {line.order_number}"

  if line.may_put_back {
    <button
      class="small"
      aria-label="Put back {@parts}"
      on.click={await Server.leftovers.put_back(line.order_number, line.place)}
    >
      "Put back"
    </button>
  } else {
    <button
      class="small danger"
      aria-label="Write off {@parts}"
      title="These aren't the size, kind or hand that {line.item.number} has now."
      on.click={await Server.leftovers.write_off(line.order_number, line.place)}
    >
      "Write off"
    </button>
  }
}
