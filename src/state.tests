// These tests break each rule on purpose. The mutations never do, so nothing else would notice if a
// rule were weakened or removed.
import ../share/catalogue { Fit, Kind, Listing, Name, Pair }

const handle = Part {
  kind: :window_handle,
  numbers: :pair(Pair { left: "H-L", right: "H-R" }),
  listing: Listing { name: Name { english: "Handle" }, size: "120 mm", price: 48 },
}

const window = Fitting { room: :kitchen, kind: :window_handle, name: Name { english: "Window" } }

const left_handle = Choice { part_id: "handle", hand: :left }

const tower = Name { english: "Tower" }
const tower_outline = Outline { name: tower, highest: 9, flats: ["A", "B"] }

fn build(edit db: State, outline: Outline, runs: [Run]) {
  db.blocks.put("tower", Block { outline, runs: Map.of(runs, it => (it.layout_id, it)) })
}

const saved_orders: List<(Int, Stage)> = [
  (1, :placed), (2, :collected), (3, :ready), (4, :cancelled),
]

fn small_estate() -> State {
  var db = State {}
  db.parts.insert("handle", handle)
  db.stock.insert("H-R", 5)
  db.fittings.insert("window", window)
  db.layouts.insert("low", Layout { name: "Low" })
  db.planned.insert(("low", "window"), left_handle)
  run = Run { lowest: 1, highest: 9, layout_id: "low", as_drawn: ["A", "B"] }
  build(edit db, tower_outline, [run])
  house(edit db, "ann", :confirmed)
  house(edit db, "di", :waiting)

  // These were placed while the layout had the wrong hand.
  for (number, stage) in saved_orders { db.orders.put(number, Private("ann", order_at(stage))) }

  db
}

// Returns the name of the rule that stops this edit, or "" if none does. Anyone but "manager" and
// "clerk" is a resident.
fn broken_rule(user_id: Str, make_edit: fn(edit State)) -> Text {
  broken_in(small_estate(), user_id, make_edit)
}

fn broken_in(before: State, user_id: Str, make_edit: fn(edit State)) -> Text {
  role = Role.from_name(user_id) else Role.resident
  var after = copy before, tx = saved_state.fake_tx(user_id, Moment.epoch(), role.rank())
  make_edit(edit after)
  saved_state.run_rules(before, after, edit tx)
  broken = tx.broken_rule else return ""
  "{broken.text()}"
}

test "only staff can set someone else's name" {
  expect broken_rule(each("ann", "clerk"), db => db.names.put("ann", "Ann")) == ""
  expect broken_rule("bo", db => db.names.put("ann", "Ann")).contains("someone else's name")
}

test "only the office changes who invited someone" {
  expect broken_rule("clerk", db => db.inviters.put("bo", Set())) == ""
  expect broken_rule("ann", db => db.inviters.put("bo", Set())).contains("who invited")
}

test "only a manager changes the estate's records" {
  user_id = each("ann", "clerk", "manager")
  expected = if user_id == "manager" { "" } else { "only a manager changes the estate's records" }
  spare = Part { ..handle, numbers: :single("S") }
  expect broken_rule(user_id, db => db.parts.put("spare", spare)) == expected
  expect broken_rule(user_id, db => db.fittings.put("spare", window)) == expected
}

test "only the office changes the stock" {
  expect broken_rule("clerk", db => db.stock.put("H-L", 9)) == ""
  expect broken_rule("ann", db => db.stock.put("H-L", 9)).contains("stock")
}

test "a part's kind and numbers never change" {
  changed = each(Part { ..handle, numbers: :single("S") }, Part { ..handle, kind: :tap })
  expect broken_rule("manager", db => db.parts.put("handle", changed)).contains("never change")
}

test "a layout's part suits its fitting" {
  unsuited =
    each(Choice { ..left_handle, hand: :either }, Choice { ..left_handle, part_id: "gone" })
  expect broken_rule("manager", db => db.planned.put(("low", "window"), unsuited)).contains("suits")
}

fn renovate(edit db: State, choice: Choice?, flat: Flat = anns_flat, fitting_id: Str = "window") {
  exception = Exception { choice, note: "New window", clerk_id: "clerk", recorded: Moment.epoch() }
  db.exceptions.put(exception_key(flat, fitting_id), exception)
}

test "only the office records an exception, and its part suits its fitting" {
  expect broken_rule("clerk", db => renovate(edit db, left_handle)) == ""
  expect broken_rule("ann", db => renovate(edit db, left_handle)).contains("only the office")
  unsuited = Choice { ..left_handle, hand: :either }
  expect broken_rule("clerk", db => renovate(edit db, unsuited)).contains("suits")
}

test "nothing that's in use is deleted" {
  expect broken_rule("manager", db => db.parts.remove("handle")).contains("in use")
  expect broken_rule("manager", db => db.fittings.remove("window")).contains("in use")
  expect broken_rule("manager", db => db.layouts.remove("low")).contains("in use")
}

test "a layout isn't deleted from under its parts or its runs" {
  var estate = small_estate()
  estate.layouts.put("high", Layout { name: "High" })
  expect broken_in(estate, "manager", db => db.layouts.remove("high")) == ""
  estate.planned.put(("high", "window"), left_handle)
  expect broken_in(estate, "manager", db => db.layouts.remove("high")).contains("in use")
  estate.planned.remove(("low", "window"))
  expect broken_in(estate, "manager", db => db.layouts.remove("low")).contains("its layout exists")
}

test "a fitting keeps its kind while a layout or an exception has it" {
  var estate = small_estate()
  tap = Fitting { ..window, kind: :tap }
  expect broken_in(estate, "manager", db => db.fittings.put("window", tap)).contains("its kind")
  estate.planned.remove(("low", "window"))
  expect broken_in(estate, "manager", db => db.fittings.put("window", tap)) == ""
  renovate(edit estate, left_handle)
  expect broken_in(estate, "manager", db => db.fittings.put("window", tap)).contains("its kind")
}

test "a run fits its block, and its layout exists" {
  run = Run { lowest: 1, highest: 9, layout_id: "low", as_drawn: ["A"] }
  with_run = each(
    Run { ..run, highest: 10 },
    Run { ..run, lowest: 0 },
    Run { ..run, mirrored: ["C"] },
    Run { ..run, layout_id: "gone" },
  )
  expect broken_rule("manager", db => build(edit db, tower_outline, [run])) == ""
  expect broken_rule("manager", db => build(edit db, tower_outline, [with_run]))
    .contains("a run fits")
}

test "a flat that has a resident or an exception stays in its block" {
  var estate = State {}
  estate.fittings.put("window", window)
  build(edit estate, tower_outline, [])
  holder = each("waiting", "confirmed", "ended", "exception")
  if Standing.from_name(holder) is some(standing) {
    house(edit estate, "ann", standing)
  } else {
    renovate(edit estate, none)
  }

  expect broken_in(
    estate,
    "manager",
    db => build(edit db, Outline { ..tower_outline, flats: ["A"] }, []),
  ) == ""
  for broken in [
    broken_in(estate, "manager", db => db.blocks.remove("tower")),
    broken_in(estate, "manager", db => build(edit db, Outline { ..tower_outline, lowest: 2 }, [])),
    broken_in(
      estate,
      "manager",
      db => build(edit db, Outline { ..tower_outline, skipped: [1] }, []),
    ),
    broken_in(
      estate,
      "manager",
      db => build(edit db, Outline { ..tower_outline, flats: ["B"] }, []),
    ),
  ] {
    expect if holder == "ended" { broken == "" } else { broken.contains("in its block") }
  }
}

test "a home or an exception is for a flat that exists, and an exception's fitting exists" {
  nowhere = Flat { ..anns_flat, floor: 10 }
  expect broken_rule("cy", db => house(edit db, "cy", :waiting, nowhere)).contains("in its block")
  expect broken_rule("clerk", db => renovate(edit db, none, nowhere)).contains("in its block")
  expect broken_rule("clerk", db => renovate(edit db, none, fitting_id: "gone")).contains("suits")
}

test "a part that's in stock or on an open order isn't deleted" {
  var estate = State {}
  estate.parts.put("handle", handle)
  (hand, number) = each((Hand.left, "H-L"), (Hand.right, "H-R"))
  for stage in Stage.all {
    estate.orders.put(1, Private("ann", Order { ..order_of(hand), stage }))
    broken = broken_in(estate, "manager", db => db.parts.remove("handle"))
    expect if stage is :placed | :ready { broken.contains("is listed") } else { broken == "" }
  }

  estate.stock.put(number, 1)
  expect broken_in(estate, "manager", db => db.parts.remove("handle")).contains("is listed")
  expect broken_rule("clerk", db => db.stock.put("UNKNOWN", 1)).contains("is listed")
}

test "nor is one that's waiting to be put back" {
  var estate = State {}
  estate.parts.put("handle", handle)
  estate.leftovers.put((1, 2), leftover(hand: each(Hand.left, Hand.right)))
  expect broken_in(estate, "manager", db => db.parts.remove("handle")).contains("is listed")
}

const anns_flat = Flat { block_id: "tower", floor: 1, name: "A" }
const next_door = Flat { ..anns_flat, name: "B" }

fn house(edit db: State, id: Str, standing: Standing, flat: Flat = anns_flat) {
  db.homes.put(id, Private(id, Home { flat, standing, since: Moment.epoch() }))
}

test "only the office confirms where someone lives" {
  expect broken_rule("cy", db => house(edit db, "cy", :waiting)) == ""
  expect broken_rule("clerk", db => house(edit db, "cy", :confirmed)) == ""
  expect broken_rule("cy", db => house(edit db, "cy", :confirmed)).contains("confirms")
  expect broken_rule("cy", db => house(edit db, "ann", :waiting)).contains("confirms")
}

test "a confirmed resident can't move by themselves" {
  expect broken_rule("di", db => house(edit db, "di", :waiting, next_door)) == ""
  expect broken_rule("clerk", db => house(edit db, "ann", :ended)) == ""
  expect broken_rule("ann", db => house(edit db, "ann", :waiting, next_door)).contains("can't move")
}

test "a home belongs to its resident" {
  home = Home { flat: anns_flat, standing: :waiting, since: Moment.epoch() }
  broken = broken_rule(each("cy", "clerk"), db => db.homes.put("cy", Private("bo", home)))
  expect broken.contains("belongs to its resident")
}

// ## Orders

const left_fit = Fit { number: "H-L", size: "120 mm" }
const right_fit = Fit { number: "H-R", size: "120 mm" }

fn order_of(hand: Hand, flat: Flat = anns_flat, user_id: Str = "ann") -> Order {
  request = Request {
    customer: "Ann",
    address: Address { flat, block: tower },
    fitting_id: "window",
    room: :kitchen,
    fitting: window.name,
    quantity: 2,
    at: Moment.epoch(),
  }

  item = handle.item(hand) else panic("it comes in both hands")
  then(Order { request, item, stage: :placed, history: [] }, :placed, user_id)
}

fn order_at(stage: Stage) -> Order {
  placed = Order { ..order_of(:right), stage }
  match stage {
    :placed => placed
    :ready => then(placed, :set_aside, "clerk")
    :collected => then(then(placed, :set_aside, "clerk"), :collected, "clerk")
    :cancelled => then(placed, :cancelled(""))
  }
}

fn then(take order: Order, step: Step, user_id: Str = "ann") -> Order {
  order.history.push(Event { step, user_id, at: Moment.epoch() })
  order
}

fn broken_by_saving(user_id: Str, number: Int, order: Order, owner: Str = "ann") -> Text {
  broken_rule(user_id, db => db.orders.put(number, Private(owner, order)))
}

test "a resident orders only for their own flat" {
  expect broken_by_saving("ann", 9, order_of(:left)) == ""
  expect broken_by_saving("ann", 9, order_of(:left, next_door)).contains("own flat")
  for other in ["bo", "di", "clerk"] {
    expect broken_by_saving(other, 9, order_of(:left), owner: other).contains("own flat")
    expect broken_by_saving(other, 9, order_of(:left)).contains("own flat")
  }
}

test "only a clerk takes an order at the counter" {
  expect broken_by_saving("clerk", 9, order_of(:left, user_id: "clerk"), owner: walk_in) == ""
  expect broken_by_saving("ann", 9, order_of(:left), owner: walk_in).contains("own flat")
}

test "an account places up to 100 orders in any 24 hours, and the counter any number" {
  (user_id, owner) = each(("ann", "ann"), ("clerk", walk_in))
  (count, age) = (each(99, 100), each(24h - 1ms, 24h))
  var estate = State { ..small_estate(), orders: store.Table() }, earlier = order_at(:cancelled)
  earlier.request.at = Moment.epoch() - age
  for number in 0..count { estate.orders.put(number, Private(owner, earlier)) }

  placed = Private(owner, order_of(:left, user_id: user_id))
  broken = broken_in(estate, user_id, db => db.orders.put(count, placed))
  is_one_too_many = owner == "ann" and count == 100 and age < 24h
  expect if is_one_too_many { broken.contains("too many orders") } else { broken == "" }
}

test "an order gets the part that the records give" {
  expect broken_by_saving("ann", 9, order_of(:right)).contains("the records give")
}

test "a resident changes only their own orders, and nobody rewrites an order's past" {
  unrecorded = Order { ..order_of(:right), stage: :cancelled }
  cancelled = then(unrecorded, :cancelled(""))
  expect broken_by_saving("ann", 1, cancelled) == ""
  expect broken_by_saving("clerk", 1, then(unrecorded, :cancelled("Faulty"), "clerk")) == ""
  expect broken_by_saving("bo", 1, cancelled).contains("their own orders")

  fewer = Order { ..cancelled, request: Request { ..cancelled.request, quantity: 1 } }
  reopened = then(Order { ..order_at(:collected), stage: :placed }, :placed)
  expect broken_by_saving("manager", 1, unrecorded).contains("past")
  expect broken_by_saving("manager", 1, fewer).contains("past")
  expect broken_by_saving("manager", 2, reopened).contains("past")
  expect broken_rule("manager", db => db.orders.remove(1)).contains("past")
}

test "an order's part never changes silently" {
  switched = Step.switched_part(right_fit, left_fit)
  expect broken_by_saving("ann", 1, then(order_of(:left), switched)) == ""
  expect broken_by_saving("ann", 1, then(order_of(:left), :placed)).contains("silently")
  by_manager = then(order_of(:left), switched, each("ann", "manager"))
  expect broken_by_saving("manager", 1, by_manager).contains("silently")
}

test "nor does its size" {
  var estate = small_estate(), order = order_of(:left)
  estate.orders.put(1, Private("ann", order))
  estate.parts.put("handle", Part { ..handle, listing: Listing { ..handle.listing, size: "9" } })
  order.item.listing.size = "9"
  resized = Fit { ..left_fit, size: "9" }
  for (user_id, step, is_fair) in [
    ("ann", Step.switched_part(left_fit, resized), true),
    ("ann", Step.kept_part(left_fit, resized), false),
    ("manager", Step.switched_part(left_fit, resized), false),
  ] {
    saved = Private("ann", then(order, step, user_id))
    broken = broken_in(estate, user_id, db => db.orders.put(1, saved))
    expect if is_fair { broken == "" } else { broken.contains("silently") }
  }
}

test "a new order starts as placed, with nothing else in its history" {
  stage = each(Stage.ready, Stage.collected, Stage.cancelled)
  for order in [
    Order { ..order_of(:left), stage },
    Order { ..order_of(:left), history: [] },
    then(Order { ..order_of(:left), history: [] }, :set_aside),
    then(order_of(:left), :placed),
  ] {
    expect broken_by_saving("ann", 9, order).contains("the step")
  }
}

fn off_shelf(stage: Stage) -> Int {
  if stage is :ready | :collected { 2 } else { 0 }
}

fn leftover(
  hand: Hand = :right,
  quantity: Quantity = 2,
  owner: Str = the_office,
) -> Private<Leftover> {
  Private(owner, Leftover { item: order_of(hand).item, quantity, at: Moment.epoch() })
}

// Saves a step of one of Ann's orders, and moves the parts to match.
fn broken_by_step(
  user_id: Str,
  number: Int,
  step: Step,
  stage: Stage,
  hand: Hand = :right,
) -> Text {
  broken_rule(user_id, db => {
    was = order_at(saved_orders[number - 1].1)
    now = then(Order { ..was, stage, item: order_of(hand).item }, step, user_id)
    db.orders.put(number, Private("ann", now))
    if was.stage == :ready and off_shelf(stage) == 0 {
      db.leftovers.put((number, was.history.size), leftover())
    } else {
      db.stock.put("H-R", 5 + off_shelf(was.stage) - off_shelf(stage))
    }
  })
}

test "of every step from every stage, just the fair ones are allowed, and to the right people" {
  var allowed = List<Text>()
  for (number, from) in saved_orders {
    for (name, step, hand) in [
      ("places", Step.placed, Hand.right),
      ("sets aside", :set_aside, :right),
      ("hands over", :collected, :right),
      ("cancels", :cancelled("Faulty"), :right),
      ("cancels in silence", :cancelled(" "), :right),
      ("switches", :switched_part(right_fit, left_fit), :left),
      ("pretends to switch", :switched_part(right_fit, left_fit), :right),
      ("switches to the same", :switched_part(right_fit, right_fit), :right),
      ("keeps", :kept_part(right_fit, left_fit), :right),
      ("keeps but changes", :kept_part(right_fit, left_fit), :left),
      ("declines what wasn't offered", :kept_part(right_fit, none), :right),
      ("declines another size", :kept_part(right_fit, Fit { ..left_fit, size: "9" }), :right),
      ("misstates the size kept", :kept_part(Fit { ..right_fit, size: "9" }, left_fit), :right),
      ("misstates the new size", :switched_part(right_fit, Fit { ..left_fit, size: "9" }), :left),
      ("keeps without sizes", :kept("H-L"), :right),
      ("switches without sizes", :switched("H-R", "H-L"), :left),
    ] {
      for to in Stage.all {
        people =
          ["ann", "bo", "clerk"].filter(id => broken_by_step(id, number, step, to, hand) == "")
        if not people.is_empty() {
          allowed.push("{people.join(" or ")} {name}: {from.name} to {to.name}")
        }
      }
    }
  }

  expect allowed == [
    "clerk sets aside: placed to ready",
    "ann or clerk cancels: placed to cancelled",
    "ann cancels in silence: placed to cancelled",
    "ann switches: placed to placed",
    "ann keeps: placed to placed",
    "clerk hands over: ready to collected",
    "ann or clerk cancels: ready to cancelled",
    "ann cancels in silence: ready to cancelled",
    "ann switches: ready to placed",
    "ann keeps: ready to ready",
  ]
}

test "an order's history says who took each step, and when" {
  cancelled = Order { ..order_of(:right), stage: :cancelled }
  expect broken_by_saving("clerk", 1, then(cancelled, :cancelled("Faulty"), "ann"))
    .contains("who took")
  expect broken_by_saving("ann", 9, order_of(:left, user_id: "clerk")).contains("who took")
  var postdated = then(cancelled, :cancelled(""))
  postdated.history[1].at = Moment.epoch() + 1h
  expect broken_by_saving("ann", 1, postdated).contains("and when")
}

test "someone who has left a flat can cancel an order, but not switch or keep its part" {
  var estate = small_estate()
  (standing, flat) = each(
    (Standing.ended, anns_flat),
    (Standing.waiting, anns_flat),
    (Standing.confirmed, next_door),
  )
  house(edit estate, "ann", standing, flat)
  for decided in [
    then(order_of(:left), :switched_part(right_fit, left_fit)),
    then(order_of(:right), :kept_part(right_fit, left_fit)),
  ] {
    broken = broken_in(estate, "ann", db => db.orders.put(1, Private("ann", decided)))
    expect broken.contains("still lives in the flat")
  }

  expect broken_in(estate, "ann", db => db.orders.put(1, Private("ann", order_at(:cancelled))))
    == ""
}

test "the stock moves with the orders" {
  ready = order_at(:ready)
  left = each(2, 3, 5)
  broken = broken_rule("clerk", db => {
    db.orders.put(1, Private("ann", ready))
    db.stock.put("H-R", left)
  })

  expect if left == 3 { broken == "" } else { broken.contains("stock") }
}

test "what was set aside goes to the tray, and not the shelf, when an order is cancelled or switched" {
  cancelled = then(Order { ..order_at(:ready), stage: :cancelled }, :cancelled(""))
  switched = then(
    Order { ..order_at(:ready), stage: :placed, item: order_of(:left).item },
    :switched_part(right_fit, left_fit),
  )
  order = each(cancelled, switched)
  for (line, left, right, expected) in [
    (some(leftover()), 0, 5, ""),
    (none, 0, 5, "leaves a line"),
    (none, 0, 7, "leaves a line"),
    (some(leftover(hand: :left)), 0, 5, "leaves a line"),
    (some(leftover(quantity: 1)), 0, 6, "leaves a line"),
    (some(leftover(owner: "ann")), 0, 5, "leaves a line"),
    (some(leftover()), 0, 7, "stock"),
    (some(leftover()), 2, 5, "stock"),
  ] {
    broken = broken_rule("ann", db => {
      db.orders.put(3, Private("ann", order))
      if line is some(stored) { db.leftovers.put((3, 2), stored) }
      if left > 0 { db.stock.put("H-L", left) }
      db.stock.put("H-R", right)
    })

    expect if expected == "" { broken == "" } else { broken.contains(expected) }
  }
}

test "a line isn't made up or edited, and one that can be sold goes only when the office shelves just its parts" {
  var estate = small_estate()
  estate.leftovers.put((4, 1), leftover())
  for (key, line) in [((3, 2), leftover()), ((4, 2), leftover()), ((4, 1), leftover(quantity: 1))] {
    expect broken_in(estate, "clerk", db => db.leftovers.put(key, line)).contains("adds a line")
  }

  for (user_id, left, right, expected) in [
    ("clerk", 0, 7, ""),
    ("ann", 0, 7, "only the office"),
    ("clerk", 0, 5, "stock"),
    ("clerk", 0, 9, "stock"),
    ("clerk", 2, 5, "stock"),
  ] {
    broken = broken_in(estate, user_id, db => {
      db.leftovers.remove((4, 1))
      if left > 0 { db.stock.put("H-L", left) }
      db.stock.put("H-R", right)
    })

    expect if expected == "" { broken == "" } else { broken.contains(expected) }
  }
}

// Takes a line for two of this item out of the tray, and leaves the shelf with `right` of H-R.
fn broken_by_clearing(user_id: Str, item: Item, right: Count) -> Text {
  var estate = small_estate()
  line = Leftover { item, quantity: 2, at: Moment.epoch() }
  estate.leftovers.put((4, 1), Private(the_office, line))
  broken_in(estate, user_id, db => {
    db.leftovers.remove((4, 1))
    if right != 5 { db.stock.put("H-R", right) }
  })
}

test "a line is shelved if it's the size, kind and hand that its number has, and else written off" {
  (size, kind, hand) =
    (each("120 mm", "120mm", ""), each(Kind.window_handle, Kind.tap), each(Hand.all))
  listing = Listing { name: Name { english: each("Handle", "Grip") }, size, price: each(48, 50) }
  item = Item { number: "H-R", kind, hand, listing }
  (shelving, writing_off) =
    (broken_by_clearing("clerk", item, 7), broken_by_clearing("clerk", item, 5))
  expect broken_by_clearing("ann", item, 5).contains("only the office")
  if (size, kind, hand) == ("120 mm", :window_handle, :right) {
    expect shelving == "" and writing_off.contains("stock")
  } else {
    expect shelving.contains("size, kind and hand") and writing_off == ""
  }
}

fn broken_by_counting_while(make_edit: fn(edit State)) -> Text {
  broken_rule("manager", db => {
    db.stock.put("H-R", 9)
    make_edit(edit db)
  })
}

test "a count is for one number, and can't ride along with another change" {
  spare = Part { ..handle, numbers: :single("S") }
  tower_block = small_estate().blocks.get("tower") else panic("it's there")
  expect broken_by_counting_while(_ => {}) == ""
  for broken in [
    broken_by_counting_while(db => db.stock.put("H-L", 9)),
    broken_by_counting_while(db => db.names.put("ann", "Ann")),
    broken_by_counting_while(db => db.inviters.put("ann", Set())),
    broken_by_counting_while(db => db.parts.put("spare", spare)),
    broken_by_counting_while(db => db.fittings.put("spare", window)),
    broken_by_counting_while(db => db.layouts.put("high", Layout { name: "High" })),
    broken_by_counting_while(db => db.planned.remove(("low", "window"))),
    broken_by_counting_while(db => db.blocks.put("annex", tower_block)),
    broken_by_counting_while(db => renovate(edit db, left_handle)),
    broken_by_counting_while(db => house(edit db, "di", :confirmed)),
  ] {
    expect broken.contains("stock")
  }
}

test "an estate's first parts may come with their stock" {
  broken = broken_in(State {}, "manager", db => {
    db.parts.put("handle", handle)
    db.stock.put("H-L", 3)
    db.stock.put("H-R", 4)
  })

  expect broken == ""
}

// ## Returns

// This is for one of the two parts in Ann's order 2.
const fair_return = Return {
  quantity: 1,
  reason: :not_needed,
  refund: 48,
  is_written_off: false,
  note: none,
  clerk_id: "clerk",
  at: Moment.epoch(),
}

const faulty_return = Return { ..fair_return, reason: :faulty, is_written_off: true }

// Saves a return, and its line unless it's written off.
fn bring_back(edit db: State, taken: Return, key: ReturnKey = (2, 3)) {
  db.returns.put(key, Private("ann", taken))
  if not taken.is_written_off { db.leftovers.put(key, leftover(quantity: taken.quantity)) }
}

test "only the office takes parts back, under its own name, and only from a collected order" {
  expect broken_rule("clerk", db => bring_back(edit db, each(fair_return, faulty_return))) == ""
  for (user_id, taken) in [
    ("ann", Return { ..fair_return, clerk_id: "ann" }),
    ("manager", fair_return),
    ("clerk", Return { ..fair_return, at: Moment.epoch() - 1h }),
  ] {
    expect broken_rule(user_id, db => bring_back(edit db, taken)).contains("who and when")
  }

  for number in [1, 3, 4, 9] {
    expect broken_rule("clerk", db => bring_back(edit db, fair_return, (number, 3)))
      .contains("only collected parts")
  }
}

test "a clerk takes parts back for just 30 days" {
  (user_id, age) = (each("clerk", "manager"), each(720h, 720h + 1ms))
  var estate = small_estate(), order = order_at(:collected)
  order.history[2].at = Moment.epoch() - age
  estate.orders.put(2, Private("ann", order))
  taken = Return { ..fair_return, clerk_id: user_id }
  broken = broken_in(estate, user_id, db => bring_back(edit db, taken))
  expect if user_id == "clerk" and age > 720h { broken.contains("30 days") } else { broken == "" }
}

test "a return is never edited or deleted" {
  var estate = small_estate()
  bring_back(edit estate, fair_return)
  expect broken_in(estate, "clerk", db => db.returns.remove((2, 3))).contains("never edited")
  expect broken_in(estate, "clerk", db => bring_back(edit db, faulty_return))
    .contains("never edited")
}

test "a return has its order's price and owner, and its note is the office's" {
  for stored in [
    Private("ann", Return { ..faulty_return, refund: 60 }),
    Private("ann", Return { ..faulty_return, quantity: 2 }),
    Private("ann", Return { ..faulty_return, note: Private("ann", Remark { text: "Rude" }) }),
    Private("bo", faulty_return),
  ] {
    expect broken_rule("clerk", db => db.returns.put((2, 3), stored)).contains("at the price")
  }
}

test "no more comes back than was collected, and no more is refunded than was paid" {
  for (earlier, expected) in [
    (faulty_return, ""),
    (Return { ..faulty_return, quantity: 2 }, "no more comes back than was collected"),
    (Return { ..faulty_return, refund: 48.01 }, "no more is refunded than was paid"),
  ] {
    var estate = small_estate()
    bring_back(edit estate, earlier)
    expect broken_in(estate, "clerk", db => bring_back(edit db, fair_return, (2, 4))) == expected
  }
}

test "a return is written off or leaves one true line, and never goes straight to the shelf" {
  one = leftover(quantity: 1)
  attempts: List<(Return, Private<Leftover>?, Count, Text)> = [
    (fair_return, some(one), 5, ""),
    (fair_return, none, 6, "or else leaves a line"),
    (fair_return, some(leftover()), 5, "or else leaves a line"),
    (fair_return, some(leftover(hand: :left, quantity: 1)), 5, "or else leaves a line"),
    (fair_return, some(leftover(quantity: 1, owner: "ann")), 5, "or else leaves a line"),
    (Return { ..fair_return, is_written_off: true }, none, 5, "or else leaves a line"),
    (Return { ..fair_return, reason: :faulty }, some(one), 5, "or else leaves a line"),
    (faulty_return, some(one), 5, "adds a line"),
    (faulty_return, none, 6, "stock"),
    (fair_return, some(one), 6, "stock"),
    (fair_return, some(one), 4, "stock"),
  ]

  for (taken, line, on_shelf, expected) in attempts {
    broken = broken_rule("clerk", db => {
      db.returns.put((2, 3), Private("ann", taken))
      if line is some(stored) { db.leftovers.put((2, 3), stored) }
      db.stock.put("H-R", on_shelf)
    })

    expect if expected == "" { broken == "" } else { broken.contains(expected) }
  }
}

test "a return that has been put back gets no second line, and an unsold part gets none" {
  var estate = small_estate()
  estate.returns.put((2, 3), Private("ann", fair_return))
  expect broken_in(estate, "clerk", db => db.leftovers.put((2, 3), leftover(quantity: 1)))
    .contains("adds a line")

  var emptied = State {}
  emptied.orders.put(2, Private("ann", order_at(:collected)))
  written_off = Return { ..fair_return, is_written_off: true }
  expect broken_in(emptied, "clerk", db => bring_back(edit db, written_off)) == ""
  expect broken_in(emptied, "clerk", db => bring_back(edit db, fair_return)).contains("written off")
}

// ## Replacements

const replaced_return = Return { ..faulty_return, replacement: 9 }

fn replacement(hand: Hand = :left, flat: Flat = anns_flat) -> Order {
  var order = order_of(hand, flat, "clerk")
  (order.request.quantity, order.request.replaces) = (1, some((2, 3)))
  order
}

fn broken_by_exchange(estate: State, taken: Return, order: Order, owner: Str = "ann") -> Text {
  broken_in(estate, "clerk", db => {
    bring_back(edit db, taken)
    db.orders.put(9, Private(owner, order))
  })
}

test "a return and its replacement are saved together" {
  var estate = small_estate()
  expect broken_by_exchange(estate, replaced_return, replacement()) == ""
  for broken in [
    broken_by_saving("clerk", 9, replacement()),
    broken_by_exchange(estate, faulty_return, replacement()),
    broken_rule("clerk", db => bring_back(edit db, replaced_return)),
    broken_rule("clerk", db => bring_back(edit db, Return { ..faulty_return, replacement: 1 })),
  ] {
    expect broken.contains("saved together")
  }

  bring_back(edit estate, replaced_return)
  expect broken_in(estate, "clerk", db => db.orders.put(9, Private("ann", replacement())))
    .contains("saved together")
}

test "only the office orders a replacement, and only for someone who still lives in the flat" {
  expect broken_by_saving("ann", 9, replacement()).contains("own flat")
  var estate = small_estate()
  (standing, flat) = each((Standing.ended, anns_flat), (Standing.confirmed, next_door))
  house(edit estate, "ann", standing, flat)
  expect broken_by_exchange(estate, replaced_return, replacement()).contains("own flat")
}

test "a replacement has its return's owner, flat and quantity, and a reason" {
  var estate = small_estate(), larger = replacement()
  larger.request.quantity = 2
  house(edit estate, "bo", :confirmed)
  for broken in [
    broken_by_exchange(estate, replaced_return, larger),
    broken_by_exchange(estate, replaced_return, replacement(), owner: each("bo", walk_in)),
    broken_by_exchange(estate, Return { ..fair_return, replacement: 9 }, replacement()),
  ] {
    expect broken.contains("matches its return")
  }

  house(edit estate, "ann", :confirmed, next_door)
  expect broken_by_exchange(estate, replaced_return, replacement(flat: next_door))
    .contains("matches its return")
}

test "a replacement follows the exception that's saved with it, and isn't the part that didn't fit" {
  for (reason, hand, expected) in [
    (Reason.faulty, Hand.right, ""),
    (Reason.faulty, Hand.left, "the records give"),
    (Reason.didnt_fit, Hand.right, "the part that didn't fit"),
  ] {
    taken = Return { ..replaced_return, reason, is_written_off: reason == :faulty }
    broken = broken_rule("clerk", db => {
      renovate(edit db, Choice { ..left_handle, hand: :right })
      bring_back(edit db, taken)
      db.orders.put(9, Private("ann", replacement(hand)))
    })

    expect if expected == "" { broken == "" } else { broken.contains(expected) }
  }
}
