// What the rules about the tray and the stock mean.
part of state

inline fn is_unchanged<K: store.SavedKey, V: Copy + Owned + Equal, By: store.Indexes<K, V>>(
  before: store.Table<K, V, store.InMemory, By>,
  after: store.Table<K, V, store.InMemory, By>,
) -> Bool {
  after.all_changes(before, (_, _, _) => false)
}

// ## What leaves a line in the tray

fn leaves_parts(was: Order, now: Order) -> Bool {
  was.stage == :ready and now.stage is :placed | :cancelled
}

fn lists_what_is_left(
  after: State,
  time: Moment,
  number: Int,
  was: Private<Order>?,
  now: Private<Order>?,
) -> Bool {
  (some(old_row), some(new_row)) = (was, now) else return true
  earlier = inside(old_row)
  if not leaves_parts(earlier, inside(new_row)) { return true }
  after.leftovers.get((number, earlier.history.size)) is some(leftover)
    and leftover.owner == the_office
    and inside(leftover)
      == Leftover { item: earlier.item, quantity: earlier.request.quantity, at: time }
}

fn was_just_left(before: State, after: State, key: LeftoverKey) -> Bool {
  (some(was), some(now)) = (before.orders.get(key.0), after.orders.get(key.0)) else return false
  leaves_parts(inside(was), inside(now)) and inside(was).history.size == key.1
}

fn was_just_returned(before: State, after: State, key: LeftoverKey) -> Bool {
  (none, some(now)) = (before.returns.get(key), after.returns.get(key)) else return false
  not inside(now).is_written_off
}

// ## How parts move

// A part moves from the shelf to an order, from an order or its return into the tray, or from the
// tray to the shelf. Each move leaves the third place alone. One in the tray may also be written
// off.

inline fn is_shelf_to_order(before: State, after: State) -> Bool {
  is_unchanged(before.leftovers, after.leftovers)
    and after.orders.totals_match(
      before.orders,
      key: stored => part_number_of_order(stored),
      amount: stored => shelf_effect_of_order(stored),
      totals: after.stock,
      totals_before: before.stock,
      total: on_shelf => on_shelf,
    )
}

// No order that changes ends up holding parts. The rules about lines say that each one that was
// ready, and each return that isn't written off, gets just one line, with just its parts.
inline fn is_order_or_return_to_tray(before: State, after: State) -> Bool {
  is_unchanged(before.stock, after.stock)
    and after.leftovers.all_old_rows(before.leftovers, _ => false)
    and after.orders.all_changes(before.orders, (_, _, now) => {
      stored = now else return false
      inside(stored).stage is :placed | :cancelled
    })
}

inline fn is_tray_to_shelf(before: State, after: State) -> Bool {
  is_unchanged(before.orders, after.orders)
    and is_unchanged(before.returns, after.returns)
    and after.leftovers.totals_match(
      before.leftovers,
      key: stored => part_number_of_leftover(stored),
      amount: stored => shelf_effect_of_leftover(stored),
      totals: after.stock,
      totals_before: before.stock,
      total: on_shelf => on_shelf,
    )
}

// Parts that could be sold again are never written off from the tray.
inline fn is_write_off(before: State, after: State) -> Bool {
  is_unchanged(before.stock, after.stock)
    and is_unchanged(before.orders, after.orders)
    and is_unchanged(before.returns, after.returns)
    and after.leftovers.all_old_rows(
      before.leftovers,
      leftover => not after.is_current(inside(leftover).item),
    )
}

// An order or a leftover keeps its parts off the shelf, so its effect on the count is negative.

fn part_number_of_order(stored: Private<Order>) -> Text { contents_of(stored)?.item.number else "" }

fn shelf_effect_of_order(stored: Private<Order>) -> Int {
  order = contents_of(stored) else return 0
  if order.stage is :ready | :collected { -order.request.quantity } else { 0 }
}

fn part_number_of_leftover(stored: Private<Leftover>) -> Text {
  contents_of(stored)?.item.number else ""
}

fn shelf_effect_of_leftover(stored: Private<Leftover>) -> Int {
  leftover = contents_of(stored) else return 0
  -leftover.quantity
}

// ## The other ways for the stock to change

// A count is for one part number and changes nothing else, so no other job can move the stock on
// the side.
inline fn is_one_count(before: State, after: State) -> Bool {
  State {
    names,
    inviters,
    parts,
    stock,
    fittings,
    layouts,
    planned,
    blocks,
    exceptions,
    homes,
    orders,
    returns,
    leftovers,
  } = after

  is_one_number = stock.all_changes(before.stock, (number, _, _) => {
    stock.all_changes(before.stock, (other, _, _) => other == number)
  })

  is_one_number
    and is_unchanged(before.names, names)
    and is_unchanged(before.inviters, inviters)
    and is_unchanged(before.parts, parts)
    and is_unchanged(before.fittings, fittings)
    and is_unchanged(before.layouts, layouts)
    and is_unchanged(before.planned, planned)
    and is_unchanged(before.blocks, blocks)
    and is_unchanged(before.exceptions, exceptions)
    and is_unchanged(before.homes, homes)
    and is_unchanged(before.orders, orders)
    and is_unchanged(before.returns, returns)
    and is_unchanged(before.leftovers, leftovers)
}

// An estate's first parts may come with their stock, as the sample's do.
inline fn is_opening_stock(before: State, after: State) -> Bool {
  before.parts.size() == 0
    and is_unchanged(before.orders, after.orders)
    and is_unchanged(before.leftovers, after.leftovers)
}
