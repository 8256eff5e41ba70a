// The counter, and its tabs that list orders.
import time
import extra/data_table { Query, ServerPage }
import widgets/relative_time { RelativeTime }
import widgets/tabs
import ../../../share/counter_tabs { Tab }
import ../../../src/counter
import ../../../src/leftovers
import ../../../src/orders { ShownOrder }
import ../correction_notice { CorrectionBadge }
import ../frame { Shell }
import ../order_views { StageBadge }
import ../words { address_text }
import ./counter_table { CounterTable }
import ./order_buttons { NextStepButton }
import ./part_picker { ItemCell }
import ./put_back_tab { PutBackTab }
import ./returns_tab { DayTakings, ReturnsTab }

fn columns() -> List<data_table.Column> {
  [
    data_table.column("order", "Order", sortable: false),
    data_table.column("flat", "For", sortable: false, cell_class: "wrap"),
    data_table.column("part", "Part", sortable: false, cell_class: "wrap"),
    data_table.column("quantity", "Qty", sortable: false),
    data_table.column("status", "Status", sortable: false),
    data_table.actions_column("Actions", width: 116),
  ]
}

fn query_of(search: Str, page: Int, page_size: Int) -> Query { Query { search, page, page_size } }

view CounterScreen(
  edit tray: Tab = :to_fill,  // Any tab. Saved links say `?tray=`, so this keeps that name.
  edit search: Text = "",
  edit page: Int = 1,
  edit page_size: Int = 25,
  edit day: time.Date? = none,
) at "/counter" in Shell {
  live counts = await Server.counter.counts()
  live query = query_of(@search, @page, @page_size)

  // An awaited query's arguments can only use the screen's parameters, so these can't say `@query`.
  live in_queue = await Server.counter.list(@tray.queue(), query_of(@search, @page, @page_size))
  live in_tray = await Server.leftovers.list(query_of(@search, @page, @page_size))

  fn show(next: Query) {
    (@search, @page, @page_size) = (next.search, next.page, next.page_size)
  }

  <title>"Counter"</title>
  <header>
    <hgroup>
      <h1>"Counter"</h1>
      <p>"Search by an order's number, a name, a part, or a flat such as 12B."</p>
    </hgroup>
  </header>
  <tabs.Tabs
    id="counter-tabs"
    aria-label="Orders"
    items={Tab.all}
    selected={@tray}
    on.select={(@tray, @page) = (value, 1)}
  >
    view label(tab) {
      match tab {
        :to_fill => "To fill ({@counts.to_fill})"
        :ready => "Ready ({@counts.ready})"
        :corrected => "To check ({@counts.corrected})"
        :to_put_back => "To put back ({@counts.to_put_back})"
        :everything => "All orders"
        :returns => "Returns"
      }
    }
  </tabs.Tabs>
  <tabs.Panel id="counter-tabs">
    if @tray == :to_put_back {
      <PutBackTab found={@in_tray} query={@query} on.query={show(value)}/>
    } else if @tray == :returns {
      <DayTakings day={edit @day}/>
      <ReturnsTab query={@query} on.query={show(value)}/>
    } else {
      <QueueTab found={@in_queue} query={@query} on.query={show(value)}/>
    }
  </tabs.Panel>
}

view QueueTab(found: ServerPage<ShownOrder>, query: Query, on.query: Query) {
  <CounterTable
    label="Orders"
    empty="There are no orders here."
    columns={columns()}
    found={found}
    id_of={order => "{order.ticket.number}"}
    query={query}
    on.query={on.query(value)}
  >
    view cell(order, field) { <OrderCell order={order} field={field}/> }
  </CounterTable>
}

view OrderCell(order: ShownOrder, field: Str) {
  live ticket = order.ticket

  match field {
    "order" => <div class="item-cell">
      <a class="order-link" href="/orders/{@ticket.number}">"{@ticket.number}"</a>
      <small class="muted"><RelativeTime at={order.placed} is_past={true}/></small>
    </div>
    "flat" => <div class="item-cell">
      {order.customer}
      <small class="muted">{address_text(order.address)}</small>
    </div>
    "part" => <ItemCell item={@ticket.item}/>
    "quantity" => "{order.quantity}"
    "status" => <div class="badges"><Status order={order}/></div>
    else => <NextStepButton order={order} look="small"/>
  }
}

view Status(order: ShownOrder) {
  if order.ticket.stage == :placed and order.on_shelf is some(on_shelf) {
    <span
      class="status"
      class.success={on_shelf >= order.quantity}
      class.danger={on_shelf < order.quantity}
    >
      "{on_shelf} on the shelf"
    </span>
  } else {
    <StageBadge stage={order.ticket.stage}/>
  }
  <CorrectionBadge order={order}/>
  if order.has_moved_out and order.ticket.stage.is_open() {
    <span class="badge warning">"Has moved out"</span>
  }
}
