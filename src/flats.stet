// The office's record of one flat.
import calls
import fields
import server/backend { Staff }
import ../share/building { Address, Flat }
import ../share/catalogue { Item }
import ./fittings { ListedFitting }
import ./layouts
import ./matching
import ./state { State }

// The run of floors that a flat is in.
pub data Placing { layout_id: Text, layout: Text, lowest: Int, highest: Int, is_mirrored: Bool }

pub data Line { fitting: ListedFitting, built: Item? }

pub Line is fields.Fields

pub data Record { address: Address, placing: Placing?, lines: List<Line> }

pub fn address_of(db: State, flat: Flat) -> Address {
  if db.blocks.get(flat.block_id) is some(block) and matching.has_flat(db, flat) {
    return Address { flat, block: block.outline.name }
  }

  fail calls.not_found("The estate has no such flat.")
}

pub fn placing_of(db: State, flat: Flat) -> Placing? {
  run = try matching.run_of(db, flat)
  Placing {
    layout_id: run.layout_id,
    layout: layouts.saved(db, run.layout_id).name,
    lowest: run.lowest,
    highest: run.highest,
    is_mirrored: run.mirrored.has(flat.name),
  }
}

export query record(_: Staff, db: State, flat: Flat) -> Record {
  Record {
    address: address_of(db, flat),
    placing: placing_of(db, flat),
    lines: fittings.all(db).map(fitting => line(db, flat, fitting)),
  }
}

fn line(db: State, flat: Flat, fitting: ListedFitting) -> Line {
  Line { fitting, built: matching.built_item(db, flat, fitting.id) }
}
