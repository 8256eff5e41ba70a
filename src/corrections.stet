// The records may be corrected after an order has been placed. Nothing is saved to the order then.
// It's compared with the records each time that it's shown, so no kind of correction can be missed.
import ../share/order_status { Correction }
import ./matching
import ./state { Order, State }

pub fn find(db: State, order: Order) -> Correction? {
  // An open order is flagged exactly when the flat's part differs from it in number or size.
  spec fitted = matching.fitted_item(db, order.request.address.flat, order.request.fitting_id)
  spec differs = fitted?.number != order.item.number or fitted?.listing.size != order.item.listing.size
  claim (result is not none) == ((order.stage == :placed or order.stage == :ready) and differs)
  claim if result is some(correction) { correction.item == fitted }

  if not order.stage.is_open() { return none }
  item = matching.fitted_item(db, order.request.address.flat, order.request.fitting_id)
  if item?.number == order.item.number { return none }
  Correction { item, is_declined: has_declined(order, item?.number) }
}

// Only the latest decision counts, and only for the part that it was about.
fn has_declined(order: Order, number: Text?) -> Bool {
  decision = order.history.last_where(event => event.step is :kept(_) | :switched(_, _))
  decision?.step is some(:kept(declined)) and declined == number
}
