// Works out which part a fitting takes in a flat. Every screen and every order gets its answer
// here.
import ../share/building { Flat, Run }
import ../share/catalogue { Hand, Item }
import ./state { Choice, State, exception_key }

pub fn has_flat(db: State, flat: Flat) -> Bool {
  claim result
    == (db.blocks.row(flat.block_id) is some(saved)
      and saved.outline.lowest <= flat.floor <= saved.outline.highest
      and every skipped in saved.outline.skipped { skipped != flat.floor }
      and any name in saved.outline.flats { name == flat.name })

  db.blocks.get(flat.block_id) is some(block) and block.outline.has_flat(flat.floor, flat.name)
}

pub fn run_of(db: State, flat: Flat) -> Run? {
  // Every run that has the flat is the one that's found, so no flat has two layouts.
  claim if has_flat(db, flat) and db.blocks.row(flat.block_id) is some(block) {
    every _, run in block.runs {
      if is_in(run, flat) { result == run }
    }
  }

  claim if result is some(found) {
    is_in(found, flat)
      and has_flat(db, flat)
      and db.blocks.row(flat.block_id) is some(block)
      and any _, run in block.runs { run == found }
  }

  if not has_flat(db, flat) { return none }
  block = try db.blocks.get(flat.block_id)
  for _, run in block.runs {
    if run.covers(flat.floor, flat.name) { return run }
  }

  none
}

// A flat's number and size depend only on these rows, and not on a part's name or price.
pub proof fn same_rows_give_same_fit(one: State, other: State, flat: Flat, fitting_id: Text) {
  require one.exceptions.row((flat.block_id, flat.floor, flat.name, fitting_id))
    == other.exceptions.row((flat.block_id, flat.floor, flat.name, fitting_id))
  require one.blocks.row(flat.block_id) == other.blocks.row(flat.block_id)
  require every key: (Text, Text) { one.planned.row(key) == other.planned.row(key) }
  require every id: Text {
    one.parts.row(id)?.numbers == other.parts.row(id)?.numbers
      and one.parts.row(id)?.listing.size == other.parts.row(id)?.listing.size
  }

  claim fitted_item(one, flat, fitting_id)?.fit() == fitted_item(other, flat, fitting_id)?.fit()

  prove has_flat(one, flat) == has_flat(other, flat)
  prove run_of(one, flat) == run_of(other, flat)
  prove fitted_choice(one, flat, fitting_id) == fitted_choice(other, flat, fitting_id)
}

spec fn is_in(run: Run, flat: Flat) -> Bool {
  run.lowest <= flat.floor <= run.highest
    and (run.as_drawn.has(flat.name) or run.mirrored.has(flat.name))
}

table opposite(hand: Hand) -> Hand {
  :left   => :right
  :right  => :left
  :either => :either
}

pub fn mirrored(choice: Choice) -> Choice { Choice { ..choice, hand: opposite(choice.hand) } }

// Mirroring swaps only a part that comes in left and right versions. It never loses a part, or
// changes its size or its price.
pub proof fn mirroring_swaps_only_pairs(db: State, choice: Choice) {
  claim if db.item(choice) is some(drawn) and db.parts.row(choice.part_id) is some(part) {
    db.item(mirrored(choice)) is some(swapped)
      and swapped.listing == drawn.listing
      and match part.numbers {
        :single(_) => swapped == drawn
        :pair(pair) if drawn.number == pair.left => swapped.number == pair.right
        :pair(pair) => swapped.number == pair.left
      }
  }
}

// Returns the part that the flat was built with.
pub fn built_item(db: State, flat: Flat, fitting_id: Str) -> Item? {
  claim if run_of(db, flat) is some(run)
      and db.planned.row((run.layout_id, fitting_id)) is some(drawn) {
    if run.as_drawn.has(flat.name) {
      result == db.item(drawn)
    } else {
      result == db.item(mirrored(drawn))
    }
  } else {
    result is none
  }

  db.item(try built_choice(db, flat, fitting_id))
}

fn built_choice(db: State, flat: Flat, fitting_id: Str) -> Choice? {
  run = try run_of(db, flat)
  drawn = try db.planned.get((run.layout_id, fitting_id))
  if run.mirrored.has(flat.name) { mirrored(drawn) } else { drawn }
}

// Returns the part that the flat has today, or none if the counter has no part for that fitting.
pub fn fitted_item(db: State, flat: Flat, fitting_id: Str) -> Item? {
  // A flat's own exception always overrides its layout, and is never mirrored.
  claim match db.exceptions.row((flat.block_id, flat.floor, flat.name, fitting_id)) {
    some(own) => if own.choice is some(choice) { result == db.item(choice) } else { result is none }
    none => result == built_item(db, flat, fitting_id)
  }

  db.item(try fitted_choice(db, flat, fitting_id))
}

pub fn fitted_choice(db: State, flat: Flat, fitting_id: Str) -> Choice? {
  exception = db.exceptions.get(exception_key(flat, fitting_id))
    else return built_choice(db, flat, fitting_id)
  exception.choice
}
