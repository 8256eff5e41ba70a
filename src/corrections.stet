// The records may be corrected after an order has been placed. Nothing is saved to the order then.
// It's compared with the records each time that it's shown, so no kind of correction can be missed.
import ../share/catalogue { Fit }
import ../share/order_status { Correction }
import ./matching
import ./state { Order, State }

pub fn find(db: State, order: Order) -> Correction? {
  // An open order is flagged exactly when the flat's part differs from it in number or size.
  spec fitted = matching.fitted_item(db, order.request.address.flat, order.request.fitting_id)
  spec differs =
    fitted?.number != order.item.number or fitted?.listing.size != order.item.listing.size
  claim (result is not none) == ((order.stage == :placed or order.stage == :ready) and differs)
  claim if result is some(correction) { correction.item == fitted }

  if not order.stage.is_open() { return none }
  item = matching.fitted_item(db, order.request.address.flat, order.request.fitting_id)
  if item?.fit() == order.item.fit() { return none }
  Correction { item, is_declined: has_declined(db, order, item?.fit()) }
}

// Only the latest decision counts, and only for the number and the size that it was about.
fn has_declined(db: State, order: Order, offered: Fit?) -> Bool {
  decision = order.history.last_where(event => {
    event.step is :kept_part(_, _) | :switched_part(_, _) | :kept(_) | :switched(_, _)
  })

  match decision?.step {
    some(:kept_part(_, declined)) => declined == offered
    some(:kept(number)) => number == offered?.number and size_at_upgrade(db, order) == offered?.size
    else => false
  }
}

// This goes by the part's id, since privacy.stet's proof can't follow a lookup in an index.
fn size_at_upgrade(db: State, order: Order) -> Text? {
  choice = try matching.fitted_choice(db, order.request.address.flat, order.request.fitting_id)
  (try db.parts.get(choice.part_id)).size_at_upgrade
}
