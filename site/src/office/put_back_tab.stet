// The parts that cancelled and switched orders have left in the collection box, and those that were
// taken back and weren't written off then.
import extra/data_table { Query, ServerPage }
import ../../../src/leftovers { ListedLeftover }
import ../words { address_text }
import ./counter_table { CounterTable }
import ./part_picker { ItemCell }

fn columns() -> List<data_table.Column> {
  [
    data_table.column("order", "Order", sortable: false),
    data_table.column("flat", "Flat", sortable: false, cell_class: "wrap"),
    data_table.column("part", "Part", sortable: false, cell_class: "wrap"),
    data_table.column("quantity", "Qty", sortable: false),
    data_table.actions_column("Actions", width: 116),
  ]
}

pub view PutBackTab(found: ServerPage<ListedLeftover>, query: Query, on.query: Query) {
  <CounterTable
    label="Parts to put back"
    empty="There's nothing to put back."
    columns={columns()}
    found={found}
    id_of={leftover => "{leftover.order_number}/{leftover.place}"}
    query={query}
    on.query={on.query(value)}
  >
    view cell(leftover, field) { <LeftoverCell leftover={leftover} field={field}/> }
  </CounterTable>
}

view LeftoverCell(leftover: ListedLeftover, field: Str) {
  match field {
    "order" => <a class="order-link" href="/orders/{leftover.order_number}">
      "{leftover.order_number}"
    </a>
    "flat" => "{address_text(leftover.address)}"
    "part" => <ItemCell item={leftover.item}/>
    "quantity" => "{leftover.quantity}"
    else => <LeftoverButton leftover={leftover}/>
  }
}

view LeftoverButton(leftover: ListedLeftover) {
  live parts = "{leftover.quantity} × {leftover.item.number} from {leftover.order_number}"

  if leftover.may_put_back {
    <button
      class="small"
      aria-label="Put back {@parts}"
      on.click={await Server.leftovers.put_back(leftover.order_number, leftover.place)}
    >
      "Put back"
    </button>
  } else {
    <button
      class="small danger"
      aria-label="Write off {@parts}"
      title="These aren't the size, kind or hand that {leftover.item.number} has now."
      on.click={await Server.leftovers.write_off(leftover.order_number, leftover.place)}
    >
      "Write off"
    </button>
  }
}
