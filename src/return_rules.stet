// What the rules about returns mean. `now` is a return as it's saved, or none if it has been
// deleted.
part of state

fn is_signed_return(user_id: Str, time: Moment, now: Private<Return>?) -> Bool {
  stored = now else return true
  inside(stored).clerk_id == user_id and inside(stored).at == time
}

fn may_come_back(before: State, is_manager: Bool, time: Moment, key: ReturnKey) -> Bool {
  stored = before.orders.get(key.0) else return false
  order = inside(stored)
  if order.stage != :collected { return false }
  is_manager or (order.history.last() is some(collection) and time - collection.at <= 24h * 30)
}

fn refunds_its_order(before: State, key: ReturnKey, now: Private<Return>?) -> Bool {
  stored = now else return true
  order = before.orders.get(key.0) else return false
  taken = inside(stored)
  stored.owner == order.owner
    and taken.refund == inside(order).item.listing.price * taken.quantity
    and (taken.note is none or taken.note?.owner == the_office)
}

// These two add up the rows themselves, so they rest on no index and no other rule.

fn is_within_order(after: State, key: ReturnKey) -> Bool {
  order = after.orders.get(key.0) else return false
  taken_back = after.returns.all().under(key.0).values().sum(row => inside(row).quantity)
  taken_back <= inside(order).request.quantity
}

fn is_within_total(after: State, key: ReturnKey) -> Bool {
  stored = after.orders.get(key.0) else return false
  order = inside(stored)
  refunded = after.returns.all().under(key.0).values().sum(row => inside(row).refund)
  refunded <= order.item.listing.price * order.request.quantity
}

fn is_disposed_of(before: State, after: State, key: ReturnKey, now: Private<Return>?) -> Bool {
  stored = now else return true
  order = before.orders.get(key.0) else return false
  taken = inside(stored)
  item = inside(order).item
  if taken.reason == :faulty or not before.sells(item.number) { return taken.is_written_off }
  not taken.is_written_off
    and not before.leftovers.has(key)
    and after.leftovers.get(key) is some(leftover)
    and leftover.owner == the_office
    and inside(leftover) == Leftover { item, quantity: taken.quantity, at: taken.at }
}

// ## Replacements

fn is_saved_with_replacement(
  before: State,
  after: State,
  key: ReturnKey,
  now: Private<Return>?,
) -> Bool {
  number = inside(now else return true).replacement else return true
  (none, some(placed)) = (before.orders.get(number), after.orders.get(number)) else return false
  inside(placed).request.replaces == key
}

fn is_saved_with_return(
  before: State,
  after: State,
  number: Int,
  was: Private<Order>?,
  now: Private<Order>?,
) -> Bool {
  (none, some(placed)) = (was, now) else return true
  key = inside(placed).request.replaces else return true
  (none, some(taken)) = (before.returns.get(key), after.returns.get(key)) else return false
  inside(taken).replacement == number
}

fn is_fairly_replaced(after: State, key: ReturnKey, now: Private<Return>?) -> Bool {
  taken = inside(now else return true)
  number = taken.replacement else return true
  (some(old_row), some(new_row)) =
    (after.orders.get(key.0), after.orders.get(number)) else return false
  earlier = inside(old_row)
  later = inside(new_row)
  new_row.owner == old_row.owner
    and (old_row.owner != walk_in or later.request.customer == earlier.request.customer)
    and later.request.address.flat == earlier.request.address.flat
    and later.request.fitting_id == earlier.request.fitting_id
    and later.request.quantity == taken.quantity
    and match taken.reason {
      :didnt_fit => later.item.fit() != earlier.item.fit()
      :faulty => true
      :not_needed => false
    }
}
