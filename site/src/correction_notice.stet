// Says that the records no longer agree with an order, and asks what to do.
import calls
import ../../share/order_status { Correction }
import ../../src/orders { ShownOrder }
import ./item_card { ItemCard }
import ./words { dollars, say }

pub view CorrectionNotice(order: ShownOrder, correction: Correction) {
  <div class="correction stack" class.settled={correction.is_declined}>
    <h2>{say(:records_changed)}</h2>
    if correction.item is some(item) {
      <p>
        {say(
          :records_now_give(order.ticket.item.number, dollars(item.listing.price * order.quantity))
        )}
      </p>
      <ItemCard item={item}/>
    } else {
      <p>{say(:records_give_nothing(order.ticket.item.number))}</p>
    }
    if correction.is_declined { <p><strong>{say(:part_was_kept)}</strong></p> }
    if order.may_decide {
      <Choices order={order} correction={correction}/>
    } else if not correction.is_declined {
      <p class="muted">
        "Only the resident can switch it. You can fill it as it is, or cancel it and say why."
      </p>
    }
  </div>
}

view Choices(order: ShownOrder, correction: Correction) {
  live decision = calls.deciding_on(order.ticket)

  <div class="row">
    if correction.item is some(item) {
      <button
        class.primary={not correction.is_declined}
        on.click={await Server.orders.switch_part(@decision.seen)}
      >
        {say(:switch_to(item.number))}
      </button>
    }
    if not correction.is_declined {
      <button on.click={await Server.orders.keep_part(@decision.seen)}>
        {say(:keep(order.ticket.item.number))}
      </button>
    }
  </div>
}

pub view CorrectionBadge(order: ShownOrder) {
  if is_undecided(order) { <span class="badge warning">{say(:check_the_part)}</span> }
}

pub fn is_undecided(order: ShownOrder) -> Bool { order.ticket.correction?.is_declined == false }
