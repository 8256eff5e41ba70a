// A resident's own orders.
import locale
import ../../../src/orders { ShownOrder }
import ../correction_notice { CorrectionBadge }
import ../drawings { Drawing }
import ../frame { Shell }
import ../order_views { StageBadge }
import ../words { dollars, fitting_title, say }

view OrdersScreen() at "/orders" in Shell {
  live mine = await Server.orders.mine()
  live open_first = @mine.sorted_by(order => not order.ticket.stage.is_open())

  <title>{say(:my_orders)}</title>
  <h1>{say(:my_orders)}</h1>
  if @mine.is_empty() {
    <div class="empty">
      <p>{say(:no_orders)}</p>
      <a class="button primary" href="/">{say(:find_a_part)}</a>
    </div>
  }
  <div class="tiles offers">
    for order in @open_first key order.ticket.number { <OrderTile order={order}/> }
  </div>
}

view OrderTile(order: ShownOrder) {
  live ticket = order.ticket

  <a class="tile" href="/orders/{@ticket.number}">
    <Drawing kind={@ticket.item.kind} hand={@ticket.item.hand}/>
    <div>
      <strong>"{fitting_title(order.room, order.fitting)} × {order.quantity}"</strong>
      <small>"{say(:order_number("{@ticket.number}"))} · {locale.moment_date(order.placed)}"</small>
      <div class="row"><StageBadge stage={@ticket.stage}/><CorrectionBadge order={order}/></div>
    </div>
    <span class="price">{dollars(order.total)}</span>
  </a>
}
