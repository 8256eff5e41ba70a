// Says that the records no longer agree with an order, and asks what to do.
import calls
import ../../share/order_status { Correction }
import ../../src/orders { ShownOrder }
import ./item_card { ItemCard }
import ./words { dollars, say }

pub view CorrectionNotice(order: ShownOrder, correction: Correction) {
  <div class="correction" class.settled={correction.is_declined}>
    <h2>{say(:records_changed)}</h2>
    if correction.is_declined { <p><strong>{say(:part_was_kept)}</strong></p> }
    if not order.may_decide {
      <p>"Only the resident can switch it. You can fill it as it is, or cancel it and say why."</p>
    } else if correction.item is some(item) {
      <p>{say(:records_now_give(dollars(item.listing.price * order.quantity)))}</p>
    }
    if correction.item is none { <p>{say(:records_give_nothing)}</p> }
    <Choices order={order} correction={correction}/>
  </div>
}

view Choices(order: ShownOrder, correction: Correction) {
  live decision = calls.deciding_on(order.ticket)

  <div class="choices">
    <div>
      <h3>{say(:what_was_ordered)}</h3>
      <ItemCard item={order.ticket.item}/>
      if order.may_decide and not correction.is_declined {
        <button on.click={await Server.orders.keep_part(@decision.seen)}>{say(:keep_part)}</button>
      }
    </div>
    if correction.item is some(item) {
      <div>
        <h3>{say(:what_fits_now)}</h3>
        <ItemCard item={item}/>
        if order.may_decide {
          <button
            class.primary={not correction.is_declined}
            on.click={await Server.orders.switch_part(@decision.seen)}
          >
            {say(:switch_part)}
          </button>
        }
      </div>
    }
  </div>
}

pub view CorrectionBadge(order: ShownOrder) {
  if is_undecided(order) { <span class="badge warning">{say(:check_the_part)}</span> }
}

pub fn is_undecided(order: ShownOrder) -> Bool { order.ticket.correction?.is_declined == false }
