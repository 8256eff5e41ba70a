// What the rule about the stock means.
part of state

fn part_number(stored: Private<Order>) -> Text { contents_of(stored)?.item.number else "" }

fn effect_on_shelf(stored: Private<Order>) -> Int {
  order = contents_of(stored) else return 0
  if order.stage is :ready | :collected { -order.request.quantity } else { 0 }
}

// A count is for one part number and changes nothing else, so no other job can move the stock on
// the side.
inline fn is_one_count(before: State, after: State) -> Bool {
  State {
    names,
    inviters,
    parts,
    stock,
    fittings,
    layouts,
    planned,
    blocks,
    exceptions,
    homes,
    orders,
  } = after

  is_one_number = stock.all_changes(before.stock, (number, _, _) => {
    stock.all_changes(before.stock, (other, _, _) => other == number)
  })

  is_one_number
    and names.all_changes(before.names, (_, _, _) => false)
    and inviters.all_changes(before.inviters, (_, _, _) => false)
    and parts.all_changes(before.parts, (_, _, _) => false)
    and fittings.all_changes(before.fittings, (_, _, _) => false)
    and layouts.all_changes(before.layouts, (_, _, _) => false)
    and planned.all_changes(before.planned, (_, _, _) => false)
    and blocks.all_changes(before.blocks, (_, _, _) => false)
    and exceptions.all_changes(before.exceptions, (_, _, _) => false)
    and homes.all_changes(before.homes, (_, _, _) => false)
    and orders.all_changes(before.orders, (_, _, _) => false)
}

// An estate's first parts may come with their stock, as the sample's do.
inline fn is_opening_stock(before: State, after: State) -> Bool {
  before.parts.size() == 0 and after.orders.all_changes(before.orders, (_, _, _) => false)
}
