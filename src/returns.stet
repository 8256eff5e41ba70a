// Taking collected parts back.
import calls { Edit, Seen }
import server/backend { Staff, Tx }
import server/private_rows { Private }
import ../share/catalogue { Item, Note }
import ../share/order_status { Quantity, Reason, returns_changed }
import ./access { Opened }
import ./account
import ./fittings
import ./flats { Line, Renovation }
import ./matching
import ./order_book { Quote }
import ./parts { ListedPart }
import ./state { Leftover, Remark, Return, ReturnKey, State, the_office, walk_in }

// How many of an order's parts have come back. Returns are only ever added, so this changes
// whenever they do.
pub data Tally { order_number: Int, taken_back: Int }

// What the clerk fills in. `fitted` is an exception to record for the order's flat and fitting.
pub data Slip {
  quantity: Int,
  reason: Reason,
  note: Note? = none,
  fitted: Renovation? = none,
  is_exchange: Bool = false,
}

// What the form shows of the records. `line` is none if the flat or the fitting has been deleted.
pub data Records { line: Line?, sold: List<ListedPart> }

export query records(staff: Staff, db: State, order_number: Int) -> Records {
  request = access.order(db, access.office(staff), order_number).order.request
  (flat, id) = (request.address.flat, request.fitting_id)
  line = if matching.has_flat(db, flat) and db.fittings.get(id) is some(fitting) {
    some(flats.line(db, flat, fittings.listed(id, fitting)))
  } else {
    none
  }

  Records { line, sold: parts.list(staff, db) }
}

// This is one change, so if any piece of it is refused, none is saved. `replaced` and `offered` are
// the exception and the replacement that the clerk was shown. Each only matters if the slip asks
// for one.
export mutation take_back(
  staff: Staff,
  edit db: State,
  edit tx: Tx,
  seen: Seen<Tally>,
  replaced: Seen<Renovation?>,
  offered: Seen<Item?>,
  slip: Slip,
) {
  opened = access.order(db, access.author(tx), seen.value.order_number)
  quantity = checked_quantity(db, tx, opened, seen, slip.quantity)
  key = (opened.number, opened.order.history.size + db.returns.count_under(opened.number))
  if slip.fitted is not none {
    correct_flat(staff, edit db, edit tx, opened, replaced, slip)
  }

  replacement = if slip.is_exchange {
    quote = replacement_for(db, tx, opened, offered, slip.reason)
    some(
      order_book.place(
        edit db,
        tx,
        opened.owner,
        customer_of(db, opened),
        Seen.of(quote),
        quantity,
        replaces: key,
      )
    )
  } else {
    none
  }

  record(edit db, tx, opened, key, slip, quantity, replacement)
}

// Refuses the return unless that many of the order's parts can come back now.
fn checked_quantity(db: State, tx: Tx, opened: Opened, seen: Seen<Tally>, wanted: Int) -> Quantity {
  order = opened.order
  if order.stage != :collected {
    fail calls.invalid("Only a collected order can be taken back.")
  }

  // Nothing is added to an order's history after it's collected.
  collection = order.history.last() else panic("every order has a history")
  access.check_may_take_back(tx, collection.at)

  taken_back = db.taken_back(opened.number)
  seen.check_unchanged(Tally { order_number: opened.number, taken_back }, message: returns_changed)

  left = order.request.quantity - taken_back
  if left <= 0 {
    fail calls.invalid("All of this order has already been taken back.")
  }

  if wanted < 1 or wanted > left {
    fail calls.invalid("Take back at least 1, and no more than {left}.", field: "quantity")
  }

  wanted
}

fn correct_flat(
  staff: Staff,
  edit db: State,
  edit tx: Tx,
  opened: Opened,
  replaced: Seen<Renovation?>,
  slip: Slip,
) {
  if slip.reason != :didnt_fit {
    fail calls.invalid("What's really fitted can only be recorded here if the part didn't fit.")
  }

  (flat, fitting_id) = (opened.order.request.address.flat, opened.order.request.fitting_id)
  replaced.check_unchanged(
    flats.noted(db, flat, fitting_id)?.renovation,
    message: "The flat's exception has changed, so nothing was saved. Check it, and press again.",
  )

  change = Edit.of(replaced.value, slip.fitted)
  _ = flats.set_exception(staff, edit db, edit tx, flat, fitting_id, change)
}

// Any exception has been recorded by now.
fn replacement_for(
  db: State,
  tx: Tx,
  opened: Opened,
  offered: Seen<Item?>,
  reason: Reason,
) -> Quote {
  if reason == :not_needed {
    fail calls.invalid("A part that isn't needed isn't replaced.")
  }

  if access.has_moved_out(db, access.author(tx), opened) {
    fail calls.invalid(
      "This resident no longer lives in the flat, so they can't have a replacement. Nothing was saved."
    )
  }

  (flat, fitting_id) = (opened.order.request.address.flat, opened.order.request.fitting_id)
  fitted = matching.fitted_item(db, flat, fitting_id)
  offered.check_unchanged(
    fitted,
    message: "The replacement's part or price has changed, so nothing was saved. Check it, and press again.",
  )

  item = fitted
    else fail calls.invalid("The records give no part to replace it with, so nothing was saved.")
  if reason == :didnt_fit and item.fit() == opened.order.item.fit() {
    fail calls.invalid(
      "The replacement would be the same part that didn't fit, so nothing was saved. Record what's really fitted."
    )
  }

  Quote { flat, fitting_id, item }
}

fn customer_of(db: State, opened: Opened) -> Text {
  if opened.owner == walk_in {
    opened.order.request.customer
  } else {
    account.name_of(db, opened.owner)
  }
}

fn record(
  edit db: State,
  tx: Tx,
  opened: Opened,
  key: ReturnKey,
  slip: Slip,
  quantity: Quantity,
  replacement: Int?,
) {
  item = opened.order.item
  is_written_off = slip.reason == :faulty or not db.sells(item.number)
  taken = Return {
    quantity,
    reason: slip.reason,
    refund: item.listing.price * quantity,
    is_written_off,
    note: slip.note.map(text => Private(the_office, Remark { text })),
    clerk_id: tx.user_id,
    at: tx.now,
    replacement,
  }

  db.returns.insert(key, Private(opened.owner, taken))
  if not is_written_off {
    db.leftovers.insert(key, Private(the_office, Leftover { item, quantity, at: tx.now }))
  }
}
