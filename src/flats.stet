// The office's record of one flat.
import calls { Edit, Seen }
import fields
import server/backend { Staff, Tx }
import ../share/building { Address, Flat }
import ../share/catalogue { Item, Note }
import ./account
import ./fittings { ListedFitting }
import ./layouts
import ./matching
import ./parts
import ./state { Exception, State, exception_key }

// The run of floors that a flat is in.
pub data Placing { layout_id: Text, layout: Text, lowest: Int, highest: Int, is_mirrored: Bool }

// An exception, as a clerk enters it. `number` is the part's.
pub data Renovation { number: Text?, note: Note }
pub data Noted { renovation: Renovation, clerk: Text, recorded: Moment }

pub data FlatLine { fitting: ListedFitting, built: Item?, fitted: Item?, exception: Noted? }

pub FlatLine is fields.Fields

pub data Record { address: Address, placing: Placing?, lines: List<FlatLine> }

pub fn address_of(db: State, flat: Flat) -> Address {
  if db.blocks.get(flat.block_id) is some(block) and matching.has_flat(db, flat) {
    return Address { flat, block: block.outline.name }
  }

  fail calls.not_found("The estate has no such flat.")
}

pub fn placing_of(db: State, flat: Flat) -> Placing? {
  run = try matching.run_of(db, flat)
  Placing {
    layout_id: run.layout_id,
    layout: layouts.saved(db, run.layout_id).name,
    lowest: run.lowest,
    highest: run.highest,
    is_mirrored: run.mirrored.has(flat.name),
  }
}

export query record(_: Staff, db: State, flat: Flat) -> Record {
  Record {
    address: address_of(db, flat),
    placing: placing_of(db, flat),
    lines: fittings.all(db).map(fitting => line(db, flat, fitting)),
  }
}

pub fn line(db: State, flat: Flat, fitting: ListedFitting) -> FlatLine {
  FlatLine {
    fitting,
    built: matching.built_item(db, flat, fitting.id),
    fitted: matching.fitted_item(db, flat, fitting.id),
    exception: noted(db, flat, fitting.id),
  }
}

// ## Exceptions

pub fn noted(db: State, flat: Flat, fitting_id: Str) -> Noted? {
  exception = try db.exceptions.get(exception_key(flat, fitting_id))
  number = matching.fitted_item(db, flat, fitting_id)?.number
  Noted {
    renovation: Renovation { number, note: exception.note },
    clerk: account.name_of(db, exception.clerk_id),
    recorded: exception.recorded,
  }
}

// Returns the flats in a block that have an exception.
pub fn renovated_in(db: State, block_id: Str) -> Set<Flat> {
  keys = db.exceptions.all().under(block_id).keys()
  Set.of(keys.map(((_, floor, name, _)) => Flat { block_id, floor, name }))
}

export query renovated(_: Staff, db: State, block_id: Text) -> Set<Flat> {
  renovated_in(db, block_id)
}

export mutation set_exception(
  _: Staff,
  edit db: State,
  edit tx: Tx,
  flat: Flat,
  fitting_id: Text,
  change: Edit<Renovation?>,
) -> Renovation? {
  // The flat then has the very part that the clerk is told was saved.
  claim if succeeds {
    result is some(saved) and matching.fitted_item(db, flat, fitting_id)?.number == saved.number
  }

  claim identical(db, State { ..old db, exceptions: db.exceptions })

  _ = address_of(db, flat)
  fitting = fittings.saved(db, fitting_id)
  renovation = change.over(noted(db, flat, fitting_id)?.renovation)
    else fail calls.invalid("Say what's fitted now.")
  exception = Exception {
    choice: renovation.number.map(number => parts.choice_for(db, fitting, number)),
    note: renovation.note,
    clerk_id: tx.user_id,
    recorded: tx.now,
  }

  db.exceptions.put(exception_key(flat, fitting_id), exception)
  renovation
}

export mutation remove_exception(
  _: Staff,
  edit db: State,
  flat: Flat,
  fitting_id: Text,
  seen: Seen<Renovation>,
) {
  current = noted(db, flat, fitting_id) else return
  seen.check_unchanged(current.renovation)
  db.exceptions.remove(exception_key(flat, fitting_id))
}
