// What clerks do with orders.
import calls { Seen }
import fields
import extra/data_table { Query, ServerPage }
import server/backend { Staff, Tx }
import ../share/building { Address }
import ../share/catalogue { Item, Note, Title }
import ../share/order_status { Quantity, Stage }
import ./access { Caller }
import ./corrections
import ./counter_search { finds_order, finds_with_item }
import ./order_book
import ./order_mail
import ./orders { Quote, ShownOrder, ShownReturn, Ticket }
import ./roles { Role }
import ./state { Leftover, LeftoverKey, Order, ReturnKey, State, walk_in }

// An order is `corrected` as well while nobody has decided about a correction to it.
pub type Tray = to_fill | ready | corrected | to_put_back | everything | returns
pub data Counts { to_fill: Int, ready: Int, corrected: Int, to_put_back: Int }

// Open orders come oldest first, and `everything` comes newest first.
fn numbers_in(db: State, caller: Caller, tray: Tray) -> List<Int> {
  match tray {
    :to_fill => db.at_stage(:placed)
    :ready => db.at_stage(:ready)
    :corrected => (db.at_stage(:placed) + db.at_stage(:ready)).sorted().filter(number => {
      corrections.find(db, access.order(db, caller, number).order)?.is_declined == false
    })
    :to_put_back => []  // It holds parts, which `leftovers` lists.
    :returns => []      // And `returns` lists these.
    :everything => db.orders.all().reversed().keys()
  }
}

export query counts(staff: Staff, db: State) -> Counts {
  caller = access.office(staff)
  Counts {
    to_fill: numbers_in(db, caller, :to_fill).size,
    ready: numbers_in(db, caller, :ready).size,
    corrected: numbers_in(db, caller, :corrected).size,
    to_put_back: db.leftovers.size(),
  }
}

export query list(staff: Staff, db: State, tray: Tray, query: Query) -> ServerPage<ShownOrder> {
  caller = access.office(staff)
  counter_search.page(
    db,
    query,
    numbers_in(db, caller, tray),
    (search, number) => finds_order(search, access.order(db, caller, number)),
    number => orders.shown(db, caller, number),
  )
}

// Takes an order for any flat, from someone who needs no account.
export mutation place(
  _: Staff,
  edit db: State,
  edit tx: Tx,
  seen: Seen<Quote>,
  customer: Title,
  quantity: Quantity,
) -> Int {
  order_book.place(edit db, tx, walk_in, customer, seen, quantity)
}

export mutation set_aside(_: Staff, edit db: State, edit tx: Tx, seen: Seen<Ticket>) {
  opened = orders.as_seen(db, access.author(tx), seen)
  order_book.set_aside(edit db, tx, opened)
  order_mail.queue(edit tx, opened, :ready)
}

export mutation hand_over(_: Staff, edit db: State, edit tx: Tx, seen: Seen<Ticket>) {
  opened = orders.as_seen(db, access.author(tx), seen)
  order_book.hand_over(edit db, tx, opened)
}

// The resident is shown the reason.
export mutation cancel(_: Staff, edit db: State, edit tx: Tx, seen: Seen<Ticket>, reason: Note) {
  opened = orders.as_seen(db, access.author(tx), seen)
  order_book.cancel(edit db, tx, opened, reason)
  order_mail.queue(edit tx, opened, :cancelled)
}

// ## Putting parts back

// `item` is the part that was set aside, which the order may no longer be for.
pub data Line {
  order_number: Int,
  step: Int,
  address: Address,
  item: Item,
  quantity: Int,
  may_put_back: Bool,  // If not, it can only be written off.
}

pub Line is fields.Fields

// Gives the oldest first.
export query leftovers(staff: Staff, db: State, query: Query) -> ServerPage<Line> {
  caller = access.office(staff)
  counter_search.page(
    db,
    query,
    db.leftovers.all_by(it => it.at).keys(),
    (search, key) => {
      finds_with_item(search, access.order(db, caller, key.0), leftover_at(db, caller, key).item)
    },
    key => line_at(db, caller, key),
  )
}

fn leftover_at(db: State, caller: Caller, key: LeftoverKey) -> Leftover {
  access.leftover(db, caller, key) else panic("the office can open any row")
}

fn line_at(db: State, caller: Caller, key: LeftoverKey) -> Line {
  Leftover { item, quantity, .. } = leftover_at(db, caller, key)
  address = access.order(db, caller, key.0).order.request.address
  Line {
    order_number: key.0,
    step: key.1,
    address,
    item,
    quantity,
    may_put_back: db.is_current(item),
  }
}

// A line never changes and its key is never reused, so the key says all that the clerk saw.
export mutation put_back(_: Staff, edit db: State, edit tx: Tx, order_number: Int, step: Int) {
  spec line = saved_line(old db, (order_number, step))
  claim if tx.role >= Role.clerk.rank() {
    succeeds == (line is some(left) and (old db).is_current(left.item))
  }

  claim if succeeds { db.leftovers.row((order_number, step)) is none }

  key = (order_number, step)
  Leftover { item, quantity, .. } = still_in_tray(db, tx, key)
  if not db.is_current(item) {
    fail calls.invalid(
      "Those parts aren't the size, kind or hand that {item.number} has now, so they can only be written off."
    )
  }

  db.stock.put(item.number, db.on_shelf(item.number) + quantity)
  db.leftovers.remove(key)
}

export mutation write_off(_: Staff, edit db: State, edit tx: Tx, order_number: Int, step: Int) {
  spec line = saved_line(old db, (order_number, step))
  claim if tx.role >= Role.clerk.rank() {
    succeeds == (line is some(left) and not (old db).is_current(left.item))
  }

  // It takes that line away, and changes nothing else.
  claim if succeeds {
    db.leftovers.row((order_number, step)) is none
      and db.leftovers.differs_only_at(old db.leftovers, (order_number, step))
  }

  claim identical(db, State { ..old db, leftovers: db.leftovers })

  key = (order_number, step)
  item = still_in_tray(db, tx, key).item
  if db.is_current(item) {
    fail calls.invalid("Those parts are what {item.number} is now, so put them back instead.")
  }

  db.leftovers.remove(key)
}

fn still_in_tray(db: State, tx: Tx, key: LeftoverKey) -> Leftover {
  access.leftover(db, access.author(tx), key)
    else fail calls.invalid("Those parts have already been put back or written off.")
}

spec fn saved_line(db: State, key: LeftoverKey) -> Leftover? {
  state.saved_leftover(try db.leftovers.row(key))
}

// ## Returns

pub data ReturnLine {
  order_number: Int,
  place: Int,
  address: Address,
  item: Item,
  taken: ShownReturn,
}

pub ReturnLine is fields.Fields

// Gives the newest first.
export query returns(staff: Staff, db: State, query: Query) -> ServerPage<ReturnLine> {
  caller = access.office(staff)
  counter_search.page(
    db,
    query,
    db.returns.all_by(it => it.at).reversed().keys(),
    (search, key) => finds_order(search, access.order(db, caller, key.0)),
    key => return_at(db, caller, key),
  )
}

fn return_at(db: State, caller: Caller, key: ReturnKey) -> ReturnLine {
  Order { request, item, .. } = access.order(db, caller, key.0).order
  taken = orders.shown_return(db, caller, key)
  ReturnLine { order_number: key.0, place: key.1, address: request.address, item, taken }
}
