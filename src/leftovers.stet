// The tray "To put back", from which a clerk shelves each leftover or writes it off.
import calls
import fields
import extra/data_table { Query, ServerPage }
import server/backend { Staff, Tx }
import ../share/building { Address }
import ../share/catalogue { Item }
import ./access { Caller }
import ./counter_search { finds_with_item }
import ./roles { Role }
import ./state { Leftover, LeftoverKey, State }

// `item` is the part that was set aside, which the order may no longer be for.
pub data ListedLeftover {
  order_number: Int,
  place: Int,  // These two are its LeftoverKey.
  address: Address,
  item: Item,
  quantity: Int,
  may_put_back: Bool,  // If not, it can only be written off.
}

pub ListedLeftover is fields.Fields

// Gives the oldest first.
export query list(staff: Staff, db: State, query: Query) -> ServerPage<ListedLeftover> {
  caller = access.office(staff)
  counter_search.page(
    db,
    query,
    db.leftovers.all_by(it => it.at).keys(),
    (search, key) => {
      finds_with_item(search, access.order(db, caller, key.0), leftover_at(db, caller, key).item)
    },
    key => listed(db, caller, key),
  )
}

fn leftover_at(db: State, caller: Caller, key: LeftoverKey) -> Leftover {
  access.leftover(db, caller, key) else panic("the office can open any row")
}

fn listed(db: State, caller: Caller, key: LeftoverKey) -> ListedLeftover {
  Leftover { item, quantity, .. } = leftover_at(db, caller, key)
  address = access.order(db, caller, key.0).order.request.address
  ListedLeftover {
    order_number: key.0,
    place: key.1,
    address,
    item,
    quantity,
    may_put_back: db.is_current(item),
  }
}

// A leftover never changes and its key is never reused, so the key says all that the clerk saw.
export mutation put_back(_: Staff, edit db: State, edit tx: Tx, order_number: Int, place: Int) {
  spec saved = saved_at(old db, (order_number, place))
  claim if tx.role >= Role.clerk.rank() {
    succeeds == (saved is some(left) and (old db).is_current(left.item))
  }

  claim if succeeds { db.leftovers.row((order_number, place)) is none }

  key = (order_number, place)
  Leftover { item, quantity, .. } = still_in_tray(db, tx, key)
  if not db.is_current(item) {
    fail calls.invalid(
      "Those parts aren't the size, kind or hand that {item.number} has now, so they can only be written off."
    )
  }

  db.stock.put(item.number, db.on_shelf(item.number) + quantity)
  db.leftovers.remove(key)
}

export mutation write_off(_: Staff, edit db: State, edit tx: Tx, order_number: Int, place: Int) {
  spec saved = saved_at(old db, (order_number, place))
  claim if tx.role >= Role.clerk.rank() {
    succeeds == (saved is some(left) and not (old db).is_current(left.item))
  }

  // It takes that leftover away, and changes nothing else.
  claim if succeeds {
    db.leftovers.row((order_number, place)) is none
      and db.leftovers.differs_only_at(old db.leftovers, (order_number, place))
  }

  claim identical(db, State { ..old db, leftovers: db.leftovers })

  key = (order_number, place)
  item = still_in_tray(db, tx, key).item
  if db.is_current(item) {
    fail calls.invalid("Those parts are what {item.number} is now, so put them back instead.")
  }

  db.leftovers.remove(key)
}

fn still_in_tray(db: State, tx: Tx, key: LeftoverKey) -> Leftover {
  access.leftover(db, access.author(tx), key)
    else fail calls.invalid("Those parts have already been put back or written off.")
}

spec fn saved_at(db: State, key: LeftoverKey) -> Leftover? {
  state.saved_leftover(try db.leftovers.row(key))
}
