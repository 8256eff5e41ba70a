// What the rules about the stock mean.
part of state

fn leaves_parts(was: Order, now: Order) -> Bool {
  was.stage == :ready and now.stage is :placed | :cancelled
}

fn lists_what_is_left(
  after: State,
  time: Moment,
  number: Int,
  was: Private<Order>?,
  now: Private<Order>?,
) -> Bool {
  (some(old_row), some(new_row)) = (was, now) else return true
  earlier = inside(old_row)
  if not leaves_parts(earlier, inside(new_row)) { return true }
  after.leftovers.get((number, earlier.history.size)) is some(line)
    and line.owner == the_office
    and inside(line)
      == Leftover { item: earlier.item, quantity: earlier.request.quantity, at: time }
}

fn was_just_left(before: State, after: State, key: LeftoverKey) -> Bool {
  (some(was), some(now)) = (before.orders.get(key.0), after.orders.get(key.0)) else return false
  leaves_parts(inside(was), inside(now)) and inside(was).history.size == key.1
}

fn was_just_returned(before: State, after: State, key: LeftoverKey) -> Bool {
  (none, some(now)) = (before.returns.get(key), after.returns.get(key)) else return false
  not inside(now).is_written_off
}

// A part moves from the shelf to an order, from an order to the tray, or from the tray to the
// shelf. Each move leaves the third place alone. One in the tray may also be written off.

inline fn is_shelf_to_order(before: State, after: State) -> Bool {
  after.leftovers.all_changes(before.leftovers, (_, _, _) => false)
    and after.orders.totals_match(
      before.orders,
      key: stored => part_number(stored),
      amount: stored => effect_on_shelf(stored),
      totals: after.stock,
      totals_before: before.stock,
      total: on_shelf => on_shelf,
    )
}

// No order that changes ends up holding parts. The rules about lines say that each one that was
// ready, and each return that isn't written off, gets just one line, with just its parts.
inline fn is_order_to_tray(before: State, after: State) -> Bool {
  after.stock.all_changes(before.stock, (_, _, _) => false)
    and after.leftovers.all_old_rows(before.leftovers, _ => false)
    and after.orders.all_changes(before.orders, (_, _, now) => {
      stored = now else return false
      inside(stored).stage is :placed | :cancelled
    })
}

inline fn is_tray_to_shelf(before: State, after: State) -> Bool {
  after.orders.all_changes(before.orders, (_, _, _) => false)
    and after.returns.all_changes(before.returns, (_, _, _) => false)
    and after.leftovers.totals_match(
      before.leftovers,
      key: stored => leftover_number(stored),
      amount: stored => effect_of_waiting(stored),
      totals: after.stock,
      totals_before: before.stock,
      total: on_shelf => on_shelf,
    )
}

// Parts that could be sold again are never written off from the tray.
inline fn is_write_off(before: State, after: State) -> Bool {
  after.stock.all_changes(before.stock, (_, _, _) => false)
    and after.orders.all_changes(before.orders, (_, _, _) => false)
    and after.returns.all_changes(before.returns, (_, _, _) => false)
    and after.leftovers.all_old_rows(
      before.leftovers,
      line => not after.is_current(inside(line).item),
    )
}

fn part_number(stored: Private<Order>) -> Text { contents_of(stored)?.item.number else "" }

fn effect_on_shelf(stored: Private<Order>) -> Int {
  order = contents_of(stored) else return 0
  if order.stage is :ready | :collected { -order.request.quantity } else { 0 }
}

fn leftover_number(stored: Private<Leftover>) -> Text { contents_of(stored)?.item.number else "" }

fn effect_of_waiting(stored: Private<Leftover>) -> Int {
  leftover = contents_of(stored) else return 0
  -leftover.quantity
}

// A count is for one part number and changes nothing else, so no other job can move the stock on
// the side.
inline fn is_one_count(before: State, after: State) -> Bool {
  State {
    names,
    inviters,
    parts,
    stock,
    fittings,
    layouts,
    planned,
    blocks,
    exceptions,
    homes,
    orders,
    returns,
    leftovers,
  } = after

  is_one_number = stock.all_changes(before.stock, (number, _, _) => {
    stock.all_changes(before.stock, (other, _, _) => other == number)
  })

  is_one_number
    and names.all_changes(before.names, (_, _, _) => false)
    and inviters.all_changes(before.inviters, (_, _, _) => false)
    and parts.all_changes(before.parts, (_, _, _) => false)
    and fittings.all_changes(before.fittings, (_, _, _) => false)
    and layouts.all_changes(before.layouts, (_, _, _) => false)
    and planned.all_changes(before.planned, (_, _, _) => false)
    and blocks.all_changes(before.blocks, (_, _, _) => false)
    and exceptions.all_changes(before.exceptions, (_, _, _) => false)
    and homes.all_changes(before.homes, (_, _, _) => false)
    and orders.all_changes(before.orders, (_, _, _) => false)
    and returns.all_changes(before.returns, (_, _, _) => false)
    and leftovers.all_changes(before.leftovers, (_, _, _) => false)
}

// An estate's first parts may come with their stock, as the sample's do.
inline fn is_opening_stock(before: State, after: State) -> Bool {
  before.parts.size() == 0
    and after.orders.all_changes(before.orders, (_, _, _) => false)
    and after.leftovers.all_changes(before.leftovers, (_, _, _) => false)
}
