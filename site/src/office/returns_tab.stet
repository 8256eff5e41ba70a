// Every return, and a day's money, for checking the cash box.
import calls
import locale
import time
import extra/data_table { Query }
import ../../../share/catalogue { Dollars }
import ../../../src/cash_box
import ../../../src/returns { ListedReturn }
import ../words { address_text, dollars, reason_name }
import ./counter_table { CounterTable }
import ./part_picker { ItemCell }

// With no day picked, the server says which day it is.
pub view DayTakings(edit day: time.Date?) {
  live latest = Server.cash_box.takings(@day)
  live kept = calls.keep_previous(@latest)

  <div class="takings">
    <label>
      "Day, by Hong Kong time"
      <input
        type="date"
        value={if @day is none { @kept.value?.day } else { @day }}
        on.change={@day = value}
      />
    </label>
    <dl class="stats">
      <div><dt>"Taken"</dt><dd>{amount(@latest?.taken)}</dd></div>
      <div><dt>"Refunded"</dt><dd>{amount(@latest?.refunded)}</dd></div>
      <div><dt>"Net"</dt><dd>{amount(@latest?.net)}</dd></div>
    </dl>
  </div>
}

// One day's money is never shown under another's date.
fn amount(loaded: Dollars?) -> Text { loaded.map(it => dollars(it)) else "…" }

fn columns() -> List<data_table.Column> {
  [
    data_table.column("order", "Order", sortable: false),
    data_table.column("flat", "Flat", sortable: false, cell_class: "wrap"),
    data_table.column("part", "Part", sortable: false, cell_class: "wrap"),
    data_table.column("quantity", "Qty", sortable: false),
    data_table.column("reason", "Reason", sortable: false),
    data_table.column("refund", "Refund", sortable: false),
    data_table.column("clerk", "Taken back", sortable: false, cell_class: "wrap"),
  ]
}

// The screen doesn't await this list, so the counter's other tabs never wait for it.
pub view ReturnsTab(query: Query, on.query: Query) {
  live latest = Server.returns.list(query)
  live kept = calls.keep_previous(@latest)

  if @kept.value is some(found) {
    <CounterTable
      label="Returns"
      empty="There are no returns here."
      columns={columns()}
      found={found}
      id_of={listed => "{listed.order_number}/{listed.place}"}
      query={query}
      on.query={on.query(value)}
    >
      view cell(listed, field) { <ReturnCell listed={listed} field={field}/> }
    </CounterTable>
  }
}

view ReturnCell(listed: ListedReturn, field: Str) {
  live taken = listed.taken

  match field {
    "order" => <a class="order-link" href="/orders/{listed.order_number}">
      "{listed.order_number}"
    </a>
    "flat" => "{address_text(listed.address)}"
    "part" => <ItemCell item={listed.item}/>
    "quantity" => "{@taken.quantity}"
    "reason" => <div class="badges">
      {reason_name(@taken.reason)}
      if @taken.is_written_off == true { <span class="badge">"Written off"</span> }
    </div>
    "refund" => "{dollars(@taken.refund)}"
    else => <div class="item-cell">
      {@taken.person}
      <small class="muted">{locale.date_time(@taken.at, zone: "Asia/Hong_Kong")}</small>
    </div>
  }
}
