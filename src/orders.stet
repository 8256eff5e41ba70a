// A resident's orders, and how an order is shown.
import calls { Seen }
import fields
import server/backend { Tx, User }
import ../share/building { Address }
import ../share/catalogue { Dollars, Item, Name, Room }
import ../share/order_status { Quantity, Stage, Step }
import ./access { Caller, Opened }
import ./account
import ./order_book
import ./state { State }

pub type Quote = order_book.Quote

// What a decision about an order depends on. The page sends this back with the decision.
pub data Ticket { number: Int, item: Item, stage: Stage }

pub data Entry { step: Step, person: Text, at: Moment }

pub data ShownOrder {
  ticket: Ticket,
  customer: Text,
  address: Address,
  fitting_id: Text,
  room: Room,
  fitting: Name,
  quantity: Int,
  total: Dollars,
  placed: Moment,
  history: List<Entry>,
  on_shelf: Int?,  // Only the office is told.
}

pub ShownOrder is fields.Fields

fn ticket(opened: Opened) -> Ticket {
  Ticket { number: opened.number, item: opened.order.item, stage: opened.order.stage }
}

pub fn shown(db: State, caller: Caller, number: Int) -> ShownOrder {
  opened = access.order(db, caller, number)
  order = opened.order
  request = order.request
  ShownOrder {
    ticket: ticket(opened),
    customer: request.customer,
    address: request.address,
    fitting_id: request.fitting_id,
    room: request.room,
    fitting: request.fitting,
    quantity: request.quantity,
    total: order.item.listing.price * request.quantity,
    placed: request.at,
    on_shelf: access.stock(db, caller, order.item.number),
    history: order.history.map(event => Entry {
      step: event.step,
      person: account.name_of(db, event.user_id),
      at: event.at,
    }),
  }
}

// Returns the order, as long as it's still as the caller saw it.
pub fn as_seen(db: State, caller: Caller, seen: Seen<Ticket>) -> Opened {
  opened = access.order(db, caller, seen.value.number)
  seen.check_unchanged(ticket(opened))
  opened
}

// Gives the newest first.
export query mine(user: User, db: State) -> List<ShownOrder> {
  caller = access.viewer(user)
  numbers = db.orders.all_with_key(it => it.owner, user.id).reversed().keys()
  numbers.map(number => shown(db, caller, number))
}

export query one(user: User, db: State, number: Int) -> ShownOrder {
  shown(db, access.viewer(user), number)
}

export mutation place(
  _: User,
  edit db: State,
  edit tx: Tx,
  seen: Seen<Quote>,
  quantity: Quantity,
) -> Int {
  if seen.value.flat != access.own_flat(db, access.author(tx)) {
    fail calls.forbidden("You can only order for your own flat.")
  }

  order_book.place(edit db, tx, tx.user_id, account.name_of(db, tx.user_id), seen, quantity)
}

export mutation cancel(_: User, edit db: State, edit tx: Tx, seen: Seen<Ticket>) {
  opened = as_seen(db, access.author(tx), seen)
  access.check_is_customer(access.author(tx), opened)
  order_book.cancel(edit db, tx, opened, "")
}
