// What the rules about orders mean. Each is given one order as it was and as it is, and either is
// none if the order didn't exist then.
part of state

fn is_for_own_flat(
  before: State,
  user_id: Str,
  is_staff: Bool,
  was: Private<Order>?,
  now: Private<Order>?,
) -> Bool {
  (none, some(placed)) = (was, now) else return true
  if inside(placed).request.replaces is none {
    return speaks_for_flat(before, user_id, is_staff, placed)
  }

  // The office orders a replacement in its owner's place.
  is_staff and speaks_for_flat(before, placed.owner, is_staff, placed)
}

// That's enough to order every fitting in a flat several times over.
const most_orders_a_day = 100

// Cancelled orders count too, since they're never deleted. Replacements don't.
fn is_within_limit(after: State, time: Moment, was: Private<Order>?, now: Private<Order>?) -> Bool {
  (none, some(placed)) = (was, now) else return true
  if placed.owner == walk_in or inside(placed).request.replaces is not none { return true }
  newest_first = after.orders.all_with_key(it => it.placed_by, placed.owner).reversed()
  latest = newest_first.limit(most_orders_a_day + 1).values()
  latest.count(stored => time - inside(stored).request.at < 24h) <= most_orders_a_day
}

// Either decision saves the number and the size of the flat's part in the order, where its owner
// can read it.
fn is_decided_by_customer(
  before: State,
  user_id: Str,
  is_staff: Bool,
  now: Private<Order>?,
) -> Bool {
  stored = now else return true
  is_decision = inside(stored).history.last()?.step is some(:switched_part(_, _) | :kept_part(_, _))
  not is_decision or speaks_for_flat(before, user_id, is_staff, stored)
}

// Whether this is the user's own order and they live in its flat, or a clerk is serving a walk-in.
fn speaks_for_flat(before: State, user_id: Str, is_staff: Bool, order: Private<Order>) -> Bool {
  if order.owner == walk_in and is_staff { return true }
  stored = before.homes.get(user_id) else return false
  home = inside(stored)
  order.owner == user_id
    and home.standing == :confirmed
    and home.flat == inside(order).request.address.flat
}

fn is_for_fitted_part(
  before: State,
  after: State,
  was: Private<Order>?,
  now: Private<Order>?,
) -> Bool {
  stored = now else return true
  order = inside(stored)
  if was is some(earlier) and inside(earlier).item == order.item { return true }
  (flat, fitting_id) = (order.request.address.flat, order.request.fitting_id)

  // A replacement follows any exception that's saved with it.
  if was is none and order.request.replaces is not none {
    return matching.fitted_item(after, flat, fitting_id) == order.item
  }

  matching.fitted_item(before, flat, fitting_id) == order.item
}

// Otherwise, a correction could be marked as declined before anyone had seen it.
fn declines_fitted_part(before: State, now: Private<Order>?) -> Bool {
  order = inside(now else return true)
  some(:kept_part(own, declined)) = order.history.last()?.step else return true
  fitted = matching.fitted_item(before, order.request.address.flat, order.request.fitting_id)
  own == order.item.fit() and declined == fitted?.fit() and declined != own
}

fn changes_part_openly(
  user_id: Str,
  is_staff: Bool,
  was: Private<Order>?,
  now: Private<Order>?,
) -> Bool {
  (some(old_row), some(new_row)) = (was, now) else return true
  earlier = inside(old_row)
  later = inside(new_row)
  if later.item == earlier.item { return true }
  is_customer = old_row.owner == user_id or (old_row.owner == walk_in and is_staff)
  is_customer
    and later.history.last() is some(event)
    and event.user_id == user_id
    and event.step == Step.switched_part(earlier.item.fit(), later.item.fit())
}

fn keeps_its_past(was: Private<Order>?, now: Private<Order>?) -> Bool {
  old_row = was else return true
  new_row = now else return false
  earlier = inside(old_row)
  later = inside(new_row)
  (earlier.stage is not :collected | :cancelled)
    and new_row.owner == old_row.owner
    and later.request == earlier.request
    and later.history.size == earlier.history.size + 1
    and later.history[..earlier.history.size] == earlier.history
}

fn takes_named_step(was: Private<Order>?, now: Private<Order>?) -> Bool {
  stored = now else return true
  later = inside(stored)
  step = later.history.last()?.step else return false
  old_row = was else return later.history.size == 1 and step == :placed and later.stage == :placed
  earlier = inside(old_row)
  stage_after(earlier.stage, step) == later.stage
    and if step is :switched_part(old_fit, new_fit) {
      (old_fit, new_fit) == (earlier.item.fit(), later.item.fit()) and old_fit != new_fit
    } else {
      later.item == earlier.item
    }
}

// Returns none if an order at that stage can't take the step.
table stage_after(stage: Stage, step: Step) -> Stage? {
  :placed           | :set_aside           => :ready
  :ready            | :collected           => :collected
  :placed or :ready | :cancelled(_)        => :cancelled
  :placed or :ready | :switched_part(_, _) => :placed
  :placed           | :kept_part(_, _)     => :placed
  :ready            | :kept_part(_, _)     => :ready
  _                 | _                    => none
}

fn is_signed(user_id: Str, time: Moment, now: Private<Order>?) -> Bool {
  stored = now else return true
  inside(stored).history.last() is some(event) and event.user_id == user_id and event.at == time
}

fn is_explained(user_id: Str, now: Private<Order>?) -> Bool {
  stored = now else return true
  some(:cancelled(reason)) = inside(stored).history.last()?.step else return true
  stored.owner == user_id or not reason.is_blank()
}
