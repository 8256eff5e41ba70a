// Taking collected parts back, and listing what has come back.
import calls { Edit, Seen }
import fields
import extra/data_table { Query, ServerPage }
import server/backend { Staff, Tx }
import server/private_rows { Private }
import ../share/building { Address }
import ../share/catalogue { Item, Note }
import ../share/order_status { Quantity, Reason, returns_changed }
import ./access { Caller, Opened }
import ./account
import ./counter_search { finds_order }
import ./fittings
import ./flats { FlatLine, Renovation }
import ./matching
import ./order_book { Quote }
import ./orders { ShownReturn }
import ./parts { ListedPart }
import ./roles { Role }
import ./state { Leftover, Order, Remark, Return, ReturnKey, State, the_office, walk_in }

// How many of an order's parts have come back. Returns are only ever added, so this changes
// whenever they do.
pub data Tally { order_number: Int, taken_back: Int }

// What the clerk fills in. `fitted` is an exception to record for the order's flat and fitting.
pub data Slip {
  quantity: Int,
  reason: Reason,
  note: Note? = none,
  fitted: Renovation? = none,
  is_exchange: Bool = false,
}

// What the form shows of the records. `line` is none if the flat or the fitting has been deleted.
pub data Records { line: FlatLine?, sold: List<ListedPart> }

export query records(staff: Staff, db: State, order_number: Int) -> Records {
  request = access.order(db, access.office(staff), order_number).order.request
  (flat, id) = (request.address.flat, request.fitting_id)
  line = if matching.has_flat(db, flat) and db.fittings.get(id) is some(fitting) {
    some(flats.line(db, flat, fittings.listed(id, fitting)))
  } else {
    none
  }

  Records { line, sold: parts.list(staff, db) }
}

// This is one change, so if any piece of it is refused, none is saved. `replaced` and `offered` are
// the exception and the replacement that the clerk was shown. Each only matters if the slip asks
// for one.
export mutation take_back(
  staff: Staff,
  edit db: State,
  edit tx: Tx,
  seen: Seen<Tally>,
  replaced: Seen<Renovation?>,
  offered: Seen<Item?>,
  slip: Slip,
) {
  // All that the clerk asked for is saved, and nothing that they didn't.
  spec number = seen.value.order_number
  claim if succeeds {
    (old db).orders.row(number) is some(stored)
      and state.saved_order(stored) is some(order)
      and db.returns.row((number, order.history.size + (old db).returns.count_under(number)))
        is some(row)
      and state.saved_return(row) is some(taken)
      and (taken.quantity, taken.reason) == (slip.quantity, slip.reason)
      and (taken.replacement is not none) == slip.is_exchange
  }

  claim if succeeds
      and (old db).orders.row(number) is some(stored)
      and state.saved_order(stored) is some(order) {
    fitted = matching.fitted_item(db, order.request.address.flat, order.request.fitting_id)
    (if slip.is_exchange { fitted == offered.value })
      and if slip.fitted is some(found) {
        fitted?.number == found.number
      } else {
        identical(db.exceptions, old db.exceptions)
      }
  }

  opened = access.order(db, access.author(tx), seen.value.order_number)
  quantity = checked_quantity(db, tx, opened, seen, slip.quantity)
  key = (opened.number, opened.order.history.size + db.returns.count_under(opened.number))
  if slip.fitted is not none {
    correct_flat(staff, edit db, edit tx, opened, replaced, slip)
  }

  replacement = if slip.is_exchange {
    quote = replacement_for(db, tx, opened, offered, slip.reason)
    some(
      order_book.place(
        edit db,
        tx,
        opened.owner,
        customer_of(db, opened),
        Seen.of(quote),
        quantity,
        replaces: key,
      )
    )
  } else {
    none
  }

  record(edit db, tx, opened, key, slip, quantity, replacement)
}

// Refuses the return unless that many of the order's parts can come back now.
fn checked_quantity(db: State, tx: Tx, opened: Opened, seen: Seen<Tally>, wanted: Int) -> Quantity {
  // A fair return is never refused, and it's for the quantity that was asked for.
  spec so_far = db.taken_back(opened.number)
  claim if opened.order.history.last() is some(last) {
    succeeds
      == (opened.order.stage == :collected
        and (tx.role >= Role.manager.rank() or tx.now - last.at <= 720h)
        and seen.value == Tally { order_number: opened.number, taken_back: so_far }
        and 1 <= wanted <= opened.order.request.quantity - so_far)
  }

  claim if succeeds { result == wanted }

  order = opened.order
  if order.stage != :collected {
    fail calls.invalid("Only a collected order can be taken back.")
  }

  // Nothing is added to an order's history after it's collected.
  collection = order.history.last() else panic("every order has a history")
  access.check_may_take_back(tx, collection.at)

  taken_back = db.taken_back(opened.number)
  seen.check_unchanged(Tally { order_number: opened.number, taken_back }, message: returns_changed)

  left = order.request.quantity - taken_back
  if left <= 0 {
    fail calls.invalid("All of this order has already been taken back.")
  }

  if wanted < 1 or wanted > left {
    fail calls.invalid("Take back at least 1, and no more than {left}.", field: "quantity")
  }

  wanted
}

fn correct_flat(
  staff: Staff,
  edit db: State,
  edit tx: Tx,
  opened: Opened,
  replaced: Seen<Renovation?>,
  slip: Slip,
) {
  if slip.reason != :didnt_fit {
    fail calls.invalid("What's really fitted can only be recorded here if the part didn't fit.")
  }

  (flat, fitting_id) = (opened.order.request.address.flat, opened.order.request.fitting_id)
  replaced.check_unchanged(
    flats.noted(db, flat, fitting_id)?.renovation,
    message: "The flat's exception has changed, so nothing was saved. Check it, and press again.",
  )

  change = Edit.of(replaced.value, slip.fitted)
  _ = flats.set_exception(staff, edit db, edit tx, flat, fitting_id, change)
}

// Any exception has been recorded by now.
fn replacement_for(
  db: State,
  tx: Tx,
  opened: Opened,
  offered: Seen<Item?>,
  reason: Reason,
) -> Quote {
  // A fair replacement is never refused, and it's the part that the clerk was shown.
  spec request = opened.order.request
  claim succeeds
    == (reason != :not_needed
      and not access.has_moved_out(db, access.author(tx), opened)
      and matching.fitted_item(db, request.address.flat, request.fitting_id) == offered.value
      and offered.value is some(shown)
      and (reason == :faulty or shown.fit() != opened.order.item.fit()))
  claim if succeeds {
    result.flat == request.address.flat
      and result.fitting_id == request.fitting_id
      and offered.value == result.item
  }

  if reason == :not_needed {
    fail calls.invalid("A part that isn't needed isn't replaced.")
  }

  if access.has_moved_out(db, access.author(tx), opened) {
    fail calls.invalid(
      "This resident no longer lives in the flat, so they can't have a replacement. Nothing was saved."
    )
  }

  (flat, fitting_id) = (opened.order.request.address.flat, opened.order.request.fitting_id)
  fitted = matching.fitted_item(db, flat, fitting_id)
  offered.check_unchanged(
    fitted,
    message: "The replacement's part or price has changed, so nothing was saved. Check it, and press again.",
  )

  item = fitted
    else fail calls.invalid("The records give no part to replace it with, so nothing was saved.")
  if reason == :didnt_fit and item.fit() == opened.order.item.fit() {
    fail calls.invalid(
      "The replacement would be the same part that didn't fit, so nothing was saved. Record what's really fitted."
    )
  }

  Quote { flat, fitting_id, item }
}

fn customer_of(db: State, opened: Opened) -> Text {
  if opened.owner == walk_in {
    opened.order.request.customer
  } else {
    account.name_of(db, opened.owner)
  }
}

fn record(
  edit db: State,
  tx: Tx,
  opened: Opened,
  key: ReturnKey,
  slip: Slip,
  quantity: Quantity,
  replacement: Int?,
) {
  // It adds one return, and a line under the same key unless that's written off.
  claim (old db).returns.row(key) is none
    and db.returns.differs_only_at(old db.returns, key)
    and db.returns.row(key) is some(row)
    and state.saved_return(row) is some(saved)
    and (saved.quantity, saved.reason, saved.replacement) == (quantity, slip.reason, replacement)
    and row.owner == opened.owner
    and saved.refund == opened.order.item.listing.price * saved.quantity
    and (saved.note is none or saved.note?.owner == the_office)
    and saved.at == tx.now
    and saved.is_written_off
      == (slip.reason == :faulty or not (old db).sells(opened.order.item.number))
    and if saved.is_written_off {
      identical(db.leftovers, old db.leftovers)
    } else {
      (old db).leftovers.row(key) is none
        and db.leftovers.differs_only_at(old db.leftovers, key)
        and db.leftovers.row(key)
          == Private(the_office, Leftover { item: opened.order.item, quantity, at: tx.now })
    }

  item = opened.order.item
  is_written_off = slip.reason == :faulty or not db.sells(item.number)
  taken = Return {
    quantity,
    reason: slip.reason,
    refund: item.listing.price * quantity,
    is_written_off,
    note: if slip.note is some(text) { Private(the_office, Remark { text }) } else { none },
    clerk_id: tx.user_id,
    at: tx.now,
    replacement,
  }

  db.returns.insert(key, Private(opened.owner, taken))
  if not is_written_off {
    db.leftovers.insert(key, Private(the_office, Leftover { item, quantity, at: tx.now }))
  }
}

// ## The counter's list of returns

pub data ListedReturn {
  order_number: Int,
  place: Int,  // These two are its ReturnKey.
  address: Address,
  item: Item,
  taken: ShownReturn,
}

pub ListedReturn is fields.Fields

// Gives the newest first.
export query list(staff: Staff, db: State, query: Query) -> ServerPage<ListedReturn> {
  caller = access.office(staff)
  counter_search.page(
    db,
    query,
    db.returns.all_by(it => it.at).reversed().keys(),
    (search, key) => finds_order(search, access.order(db, caller, key.0)),
    key => listed(db, caller, key),
  )
}

fn listed(db: State, caller: Caller, key: ReturnKey) -> ListedReturn {
  Order { request, item, .. } = access.order(db, caller, key.0).order
  taken = orders.shown_return(db, caller, key)
  ListedReturn { order_number: key.0, place: key.1, address: request.address, item, taken }
}
