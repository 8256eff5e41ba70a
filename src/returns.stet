// Taking collected parts back.
import calls { Seen }
import server/backend { Staff, Tx }
import server/private_rows { Private }
import ../share/catalogue { Note }
import ../share/order_status { Quantity, Reason, returns_changed }
import ./access { Opened }
import ./state { Leftover, Remark, Return, ReturnKey, State, the_office }

// How many of an order's parts have come back. Returns are only ever added, so this changes
// whenever they do.
pub data Tally { order_number: Int, taken_back: Int }

// What the clerk fills in.
pub data Slip { quantity: Int, reason: Reason, note: Note? = none }

export mutation take_back(_: Staff, edit db: State, edit tx: Tx, seen: Seen<Tally>, slip: Slip) {
  opened = access.order(db, access.author(tx), seen.value.order_number)
  quantity = checked_quantity(db, tx, opened, seen, slip.quantity)
  key = (opened.number, opened.order.history.size + db.returns.count_under(opened.number))
  record(edit db, tx, opened, key, slip, quantity)
}

// Refuses the return unless that many of the order's parts can come back now.
fn checked_quantity(db: State, tx: Tx, opened: Opened, seen: Seen<Tally>, wanted: Int) -> Quantity {
  order = opened.order
  if order.stage != :collected {
    fail calls.invalid("Only a collected order can be taken back.")
  }

  // Nothing is added to an order's history after it's collected.
  collection = order.history.last() else panic("every order has a history")
  access.check_may_take_back(tx, collection.at)

  taken_back = db.taken_back(opened.number)
  seen.check_unchanged(Tally { order_number: opened.number, taken_back }, message: returns_changed)

  left = order.request.quantity - taken_back
  if left <= 0 {
    fail calls.invalid("All of this order has already been taken back.")
  }

  if wanted < 1 or wanted > left {
    fail calls.invalid("Take back at least 1, and no more than {left}.", field: "quantity")
  }

  wanted
}

fn record(edit db: State, tx: Tx, opened: Opened, key: ReturnKey, slip: Slip, quantity: Quantity) {
  item = opened.order.item
  is_written_off = slip.reason == :faulty or not db.sells(item.number)
  taken = Return {
    quantity,
    reason: slip.reason,
    refund: item.listing.price * quantity,
    is_written_off,
    note: slip.note.map(text => Private(the_office, Remark { text })),
    clerk_id: tx.user_id,
    at: tx.now,
  }

  db.returns.insert(key, Private(opened.owner, taken))
  if not is_written_off {
    db.leftovers.insert(key, Private(the_office, Leftover { item, quantity, at: tx.now }))
  }
}
