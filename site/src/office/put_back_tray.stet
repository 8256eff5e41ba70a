// The parts that cancelled and switched orders have left in the collection box, and those that were
// taken back and can be sold again.
import extra/data_table { DataTable, Query, ServerPage }
import ../../../src/counter { Line }
import ../words { address_text }
import ./part_picker { ItemCell }

fn columns() -> List<data_table.Column> {
  [
    data_table.column("order", "Order", sortable: false),
    data_table.column("flat", "Flat", sortable: false, cell_class: "wrap"),
    data_table.column("part", "Part", sortable: false, cell_class: "wrap"),
    data_table.column("quantity", "Qty", sortable: false),
    data_table.actions_column("Actions", width: 116),
  ]
}

pub view PutBackTray(found: ServerPage<Line>, query: Query, on.query: Query) {
  live table = data_table.table(
    found.rows,
    line => "{line.order_number}/{line.step}",
    columns(),
    query,
    server_total: found.total,
    is_loading: found.query != query,
    on.query: on.query(value),
  )

  <DataTable table={@table} label="Parts to put back" empty="There's nothing to put back.">
    view cell(line, field) { <LineCell line={line} field={field}/> }
  </DataTable>
}

view LineCell(line: Line, field: Str) {
  match field {
    "order" => <a class="order-link" href="/orders/{line.order_number}">"{line.order_number}"</a>
    "flat" => "{address_text(line.address)}"
    "part" => <ItemCell item={line.item}/>
    "quantity" => "{line.quantity}"
    else => <button
      class="small"
      aria-label="Put back {line.quantity} × {line.item.number} from {line.order_number}"
      on.click={await Server.counter.put_back(line.order_number, line.step)}
    >
      "Put back"
    </button>
  }
}
