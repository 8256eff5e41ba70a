// The parts that the counter sells, and how many of each are on the shelf.
import calls { Edit, Seen }
import server/backend { Staff, Tx }
import ../share/catalogue { Count, Fitting, Hand, Kind, Listing, Numbers, Part }
import ./access
import ./state { Choice, State }

// `wanted` is how many the orders that are waiting to be filled need.
pub data Version { hand: Hand, key number: Text, on_shelf: Count, wanted: Int }
pub data ListedPart { key id: Text, kind: Kind, listing: Listing, versions: List<Version> }

export query list(_: Staff, db: State) -> List<ListedPart> {
  db.parts.all().map(row => listed(db, row.key(), row.value()))
}

fn listed(db: State, id: Str, part: Part) -> ListedPart {
  versions = part.versions().map(((hand, number)) => Version {
    hand,
    number,
    on_shelf: db.on_shelf(number),
    wanted: db.orders.sum_by(it => it.open_part, number),
  })

  ListedPart { id, kind: part.kind, listing: part.listing, versions }
}

export mutation add(
  _: Staff,
  edit db: State,
  edit tx: Tx,
  listing: Listing,
  kind: Kind,
  numbers: Numbers,
) -> Text {
  access.check_manager(tx)
  part = Part { kind, numbers, listing }
  for (_, number) in part.versions() {
    if db.sells(number) {
      fail calls.invalid("Another part already has the number {number}.")
    }
  }

  id = tx.new_id()
  db.parts.insert(id, part)
  id
}

export mutation update(
  _: Staff,
  edit db: State,
  edit tx: Tx,
  id: Text,
  change: Edit<Listing>,
) -> Listing {
  access.check_manager(tx)
  var part = db.parts.get(id) else fail calls.not_found("That part has been deleted.")
  part.listing = change.over(part.listing)
  db.parts.put(id, part)
  part.listing
}

export mutation delete(_: Staff, edit db: State, edit tx: Tx, id: Text, seen: Seen<Listing>) {
  access.check_manager(tx)
  part = db.parts.get(id) else return
  seen.check_unchanged(part.listing)
  if db.uses_part(id) {
    fail calls.invalid("A layout or a flat still uses this part.")
  }

  for (_, number) in part.versions() {
    if db.orders.count_by(it => it.open_part, number) > 0 {
      fail calls.invalid("An order for {number} is still open.")
    }

    if db.has_leftover(number) {
      fail calls.invalid("{number} is waiting to be put back. See that tray at the counter.")
    }

    if db.on_shelf(number) > 0 {
      fail calls.invalid("{number} is still on the shelf. Set its count to 0 first.")
    }

    db.stock.remove(number)
  }

  db.parts.remove(id)
}

const largest_count = 100_000

// A count can't overwrite one that has moved since the clerk began, as when an order was filled.
export mutation count(_: Staff, edit db: State, number: Text, change: Edit<Count>) -> Count {
  claim if succeeds {
    db.on_shelf(number) == result and db.stock.differs_only_at(old db.stock, number)
  }

  if not db.sells(number) { fail calls.not_found("That part has been deleted.") }
  counted = change.over(db.on_shelf(number))
  if counted > largest_count { fail calls.invalid("That's more than a shelf could hold.") }
  db.stock.put(number, counted)
  counted
}

// Finds the part and the hand that have this number.
pub fn choice_for(db: State, fitting: Fitting, number: Str) -> Choice {
  claim if succeeds { db.item(result)?.number == number }

  (part_id, part) =
    db.parts.find(it => it.number, number) else fail calls.invalid("That part has been deleted.")
  if part.kind != fitting.kind {
    fail calls.invalid("{number} is the wrong kind of part for this fitting.")
  }

  (hand, _) =
    part.versions().first_where(it => it.1 == number) else panic("the index has just its numbers")
  Choice { part_id, hand }
}
