// A resident's orders, and how an order is shown.
import calls { Seen }
import fields
import server/backend { Tx, User }
import ../share/building { Address }
import ../share/catalogue { Dollars, Item, Name, Room }
import ../share/order_status { Correction, Quantity, Reason, Stage, Step }
import ./access { Caller, Opened }
import ./account
import ./corrections
import ./order_book
import ./state { ReturnKey, State }

pub type Quote = order_book.Quote

// What a decision about an order depends on. The page sends this back with the decision.
pub data Ticket { number: Int, item: Item, stage: Stage, correction: Correction? }

pub data Entry { step: Step, person: Text, at: Moment }

pub data ShownReturn {
  quantity: Int,
  reason: Reason,
  refund: Dollars,
  person: Text,
  at: Moment,
  replacement: Int?,  // The new order's number.
  note: Text?,        // Only the office is told this, or whether the parts were written off.
  is_written_off: Bool?,
}

pub data ShownOrder {
  ticket: Ticket,
  customer: Text,
  address: Address,
  fitting_id: Text,
  room: Room,
  fitting: Name,
  quantity: Int,
  total: Dollars,
  placed: Moment,
  history: List<Entry>,
  replaces: Int?,  // The number of the order whose returned parts this replaces.
  may_decide: Bool,
  has_moved_out: Bool,
  on_shelf: Int?,  // Only the office is told.
}

pub ShownOrder is fields.Fields

pub fn ticket(db: State, caller: Caller, opened: Opened) -> Ticket {
  order = opened.order
  correction = if access.may_see_correction(db, caller, opened) {
    corrections.find(db, order)
  } else {
    none
  }

  Ticket { number: opened.number, item: order.item, stage: order.stage, correction }
}

pub fn shown(db: State, caller: Caller, number: Int) -> ShownOrder {
  opened = access.order(db, caller, number)
  order = opened.order
  request = order.request
  ShownOrder {
    ticket: ticket(db, caller, opened),
    customer: request.customer,
    address: request.address,
    fitting_id: request.fitting_id,
    room: request.room,
    fitting: request.fitting,
    quantity: request.quantity,
    total: order.item.listing.price * request.quantity,
    placed: request.at,
    may_decide: access.may_decide(db, caller, opened),
    has_moved_out: access.has_moved_out(db, caller, opened),
    on_shelf: access.stock(db, caller, order.item.number),
    history: order.history.map(event => Entry {
      step: event.step,
      person: account.name_of(db, event.user_id),
      at: event.at,
    }),
    replaces: request.replaces?.0,
  }
}

// The caller has already opened the return's order.
pub fn shown_return(db: State, caller: Caller, key: ReturnKey) -> ShownReturn {
  taken = access.taken_back(db, caller, key) else panic("a return has its order's owner")
  ShownReturn {
    quantity: taken.quantity,
    reason: taken.reason,
    refund: taken.refund,
    person: account.name_of(db, taken.clerk_id),
    at: taken.at,
    replacement: taken.replacement,
    note: access.note_on(caller, taken),
    is_written_off: access.is_written_off(caller, taken),
  }
}

// Returns the order, as long as it's still as the caller saw it.
pub fn as_seen(db: State, caller: Caller, seen: Seen<Ticket>) -> Opened {
  opened = access.order(db, caller, seen.value.number)
  seen.check_unchanged(ticket(db, caller, opened))
  opened
}

// Gives the newest first.
export query mine(user: User, db: State) -> List<ShownOrder> {
  caller = access.viewer(user)
  numbers = db.orders.all_with_key(it => it.owner, user.id).reversed().keys()
  numbers.map(number => shown(db, caller, number))
}

export query one(user: User, db: State, number: Int) -> ShownOrder {
  shown(db, access.viewer(user), number)
}

// Gives an order's returns, oldest first.
export query returns(user: User, db: State, number: Int) -> List<ShownReturn> {
  caller = access.viewer(user)
  opened = access.order(db, caller, number)
  db.returns.all().under(opened.number).keys().map(key => shown_return(db, caller, key))
}

export mutation place(
  _: User,
  edit db: State,
  edit tx: Tx,
  seen: Seen<Quote>,
  quantity: Quantity,
) -> Int {
  if seen.value.flat != access.own_flat(db, access.author(tx)) {
    fail calls.forbidden("You can only order for your own flat.")
  }

  order_book.place(edit db, tx, tx.user_id, account.name_of(db, tx.user_id), seen, quantity)
}

export mutation cancel(_: User, edit db: State, edit tx: Tx, seen: Seen<Ticket>) {
  opened = as_seen(db, access.author(tx), seen)
  access.check_is_own(access.author(tx), opened)
  order_book.cancel(edit db, tx, opened, "")
}

export mutation switch_part(_: User, edit db: State, edit tx: Tx, seen: Seen<Ticket>) {
  opened = as_seen(db, access.author(tx), seen)
  access.check_may_decide(db, access.author(tx), opened)
  order_book.switch_part(edit db, tx, opened)
}

export mutation keep_part(_: User, edit db: State, edit tx: Tx, seen: Seen<Ticket>) {
  opened = as_seen(db, access.author(tx), seen)
  access.check_may_decide(db, access.author(tx), opened)
  order_book.keep_part(edit db, tx, opened)
}
