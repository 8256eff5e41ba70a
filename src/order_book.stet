// Every order is saved through here. The exports have already decided who may do what.
import calls { Seen }
import server/backend { Tx }
import server/private_rows { Private }
import ../share/building { Flat }
import ../share/catalogue { Item }
import ../share/order_status { Quantity, Step }
import ./access { Opened }
import ./corrections
import ./fittings
import ./flats
import ./matching
import ./state { Event, Leftover, Order, Request, ReturnKey, State, the_office }

// What someone is shown before they order.
pub data Quote { flat: Flat, fitting_id: Text, item: Item }

const first_number = 1001

// The part comes from the records. The quote is only compared with it.
pub fn place(
  edit db: State,
  tx: Tx,
  owner: Str,
  customer: Str,
  seen: Seen<Quote>,
  quantity: Quantity,
  replaces: ReturnKey? = none,
) -> Int {
  // An order is taken exactly when the records still give what was shown, and that's what is saved.
  spec quote = seen.value
  claim succeeds
    == (matching.has_flat(old db, quote.flat)
      and (old db).fittings.row(quote.fitting_id) is not none
      and matching.fitted_item(old db, quote.flat, quote.fitting_id) == quote.item)
  claim if succeeds {
    db.orders.row(result) is some(stored)
      and stored.owner == owner
      and state.saved_order(stored) is some(order)
      and order.item == quote.item
      and order.request.address.flat == quote.flat
      and order.request.fitting_id == quote.fitting_id
      and order.request.quantity == quantity
      and order.request.customer == customer
      and order.request.replaces == replaces
      and order.stage == :placed
      and order.history.size == 1
      and order.history[0] == Event { step: :placed, user_id: tx.user_id, at: tx.now }
  }

  // It adds that order, and changes nothing else.
  claim if succeeds {
    (old db).orders.row(result) is none and db.orders.differs_only_at(old db.orders, result)
  }

  claim identical(db, State { ..old db, orders: db.orders })

  Quote { flat, fitting_id, .. } = seen.value
  address = flats.address_of(db, flat)
  fitting = fittings.saved(db, fitting_id)
  item = matching.fitted_item(db, flat, fitting_id)
    else fail calls.invalid("We no longer have a part for this fitting, so nothing was ordered.")
  seen.check_unchanged(
    Quote { flat, fitting_id, item },
    message: "The part or its price has just changed, so nothing was ordered. Check it, and order again.",
  )

  request = Request {
    customer,
    address,
    fitting_id,
    room: fitting.room,
    fitting: fitting.name,
    quantity,
    at: tx.now,
    replaces,
  }

  history: List<Event> = [Event { step: :placed, user_id: tx.user_id, at: tx.now }]

  // No order is ever deleted, so no number is given twice.
  number = first_number + db.orders.size()
  db.orders.insert(number, Private(owner, Order { request, item, stage: :placed, history }))
  number
}

pub fn set_aside(edit db: State, tx: Tx, opened: Opened) {
  // An order can be filled exactly when the shelf has enough, and it takes just what it needs.
  spec left = old db.on_shelf(opened.order.item.number) - opened.order.request.quantity
  claim succeeds == (opened.order.stage == :placed and left >= 0)
  claim if succeeds {
    db.stock.row(opened.order.item.number) is some(count) and count == left
  }

  order = opened.order
  if order.stage != :placed { fail calls.invalid("This order isn't waiting to be filled.") }
  (number, wanted) = (order.item.number, order.request.quantity)
  on_shelf = db.on_shelf(number)
  if on_shelf < wanted {
    fail calls.invalid("This order needs {wanted} of {number}, and the shelf has {on_shelf}.")
  }

  db.stock.put(number, on_shelf - wanted)
  record(edit db, tx, opened, Order { ..order, stage: :ready }, :set_aside)
}

pub fn hand_over(edit db: State, tx: Tx, opened: Opened) {
  claim succeeds == (opened.order.stage == :ready)

  if opened.order.stage != :ready { fail calls.invalid("This order isn't ready to collect.") }
  record(edit db, tx, opened, Order { ..opened.order, stage: :collected }, :collected)
}

pub fn cancel(edit db: State, tx: Tx, opened: Opened, reason: Str) {
  claim succeeds == (opened.order.stage is :placed | :ready)

  leave_in_tray(edit db, tx, opened)
  record(edit db, tx, opened, Order { ..opened.order, stage: :cancelled }, :cancelled(reason))
}

// The order has to be filled again, with the part that the records now give.
pub fn switch_part(edit db: State, tx: Tx, opened: Opened) {
  order = opened.order
  item =
    corrections.find(db, order)?.item else fail calls.invalid("There's no other part to switch to.")
  leave_in_tray(edit db, tx, opened)
  step = Step.switched_part(order.item.fit(), item.fit())
  record(edit db, tx, opened, Order { ..order, item, stage: :placed }, step)
}

pub fn keep_part(edit db: State, tx: Tx, opened: Opened) {
  correction = corrections.find(db, opened.order) else return
  if correction.is_declined { return }
  record(
    edit db,
    tx,
    opened,
    opened.order,
    :kept_part(opened.order.item.fit(), correction.item?.fit()),
  )
}

// What was set aside stays in the collection box until a clerk carries it back.
fn leave_in_tray(edit db: State, tx: Tx, opened: Opened) {
  order = opened.order
  if order.stage != :ready { return }
  leftover = Leftover { item: order.item, quantity: order.request.quantity, at: tx.now }
  db.leftovers.insert((opened.number, order.history.size), Private(the_office, leftover))
}

fn record(edit db: State, tx: Tx, was: Opened, take order: Order, step: Step) {
  if not was.order.stage.is_open() {
    fail calls.invalid("This order has already been collected or cancelled.")
  }

  order.history.push(Event { step, user_id: tx.user_id, at: tx.now })
  db.orders.put(was.number, Private(was.owner, order))
}
