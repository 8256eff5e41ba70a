// The estate's blocks, and the runs of floors in each.
import calls { Edit, Seen }
import server/backend { Staff, Tx }
import ../share/building { Flat, Outline, Run }
import ./access
import ./flats
import ./layouts
import ./matching
import ./names
import ./residents
import ./state { Block, State }

pub data ListedRun { key id: Text, run: Run }
pub data ListedBlock { key id: Text, outline: Outline, runs: List<ListedRun> }

fn saved(db: State, id: Str) -> Block {
  db.blocks.get(id) else fail calls.not_found("That block has been deleted.")
}

fn listed(id: Str, block: Block) -> ListedBlock {
  runs = block.runs.map((run_id, run) => ListedRun { id: run_id, run })
  ListedBlock { id, outline: block.outline, runs: runs.sorted_by(it => -Int(it.run.lowest)) }
}

export query list(_: Staff, db: State) -> List<ListedBlock> {
  db.blocks.all().map(row => listed(row.key(), row.value()))
}

export query one(_: Staff, db: State, id: Text) -> ListedBlock { listed(id, saved(db, id)) }

export mutation add(_: Staff, edit db: State, edit tx: Tx, outline: Outline) -> Text {
  access.check_manager(tx)
  id = tx.new_id()
  check_name_is_free(db, id, outline)
  db.blocks.insert(id, Block { outline })
  id
}

export mutation update(
  _: Staff,
  edit db: State,
  edit tx: Tx,
  id: Text,
  change: Edit<Outline>,
) -> Outline {
  access.check_manager(tx)
  block = saved(db, id)
  outline = change.over(block.outline)
  check_name_is_free(db, id, outline)
  if not block.runs.all((_, run) => run.fits(outline)) {
    fail calls.invalid("A run has floors or flats that this would remove. Change the run first.")
  }

  db.blocks.put(id, Block { ..block, outline })
  check_no_flat_is_lost(db, access.author(tx), id)
  outline
}

export mutation delete(_: Staff, edit db: State, edit tx: Tx, id: Text, seen: Seen<ListedBlock>) {
  access.check_manager(tx)
  block = db.blocks.get(id) else return
  seen.check_unchanged(listed(id, block))
  db.blocks.remove(id)
  check_no_flat_is_lost(db, access.author(tx), id)
}

// This comes after the edit, which isn't saved if it fails.
fn check_no_flat_is_lost(db: State, caller: access.Caller, id: Str) {
  for flat in flats.renovated_in(db, id) { check_still_there(db, flat, "an exception") }
  for _, home in residents.current(db, caller) { check_still_there(db, home.flat, "a resident") }
}

fn check_still_there(db: State, flat: Flat, holding: Str) {
  if not matching.has_flat(db, flat) {
    fail calls.invalid(
      "That would remove flat {flat.name} on floor {flat.floor}, which has {holding}."
    )
  }
}

fn check_name_is_free(db: State, id: Str, outline: Outline) {
  for row in db.blocks.all() {
    if row.key() != id and names.clash(row.value().outline.name, outline.name) {
      fail calls.invalid("Another block already has this name.")
    }
  }
}

// ## Runs of floors

export mutation add_run(_: Staff, edit db: State, edit tx: Tx, id: Text, run: Run) {
  access.check_manager(tx)
  save_run(edit db, id, tx.new_id(), run)
}

export mutation update_run(
  _: Staff,
  edit db: State,
  edit tx: Tx,
  id: Text,
  run_id: Text,
  change: Edit<Run>,
) -> Run {
  access.check_manager(tx)
  block = saved(db, id)
  run = change.over(block.runs.get(run_id) else fail calls.not_found("That run has been removed."))
  save_run(edit db, id, run_id, run)
  run
}

export mutation remove_run(_: Staff, edit db: State, edit tx: Tx, id: Text, seen: Seen<ListedRun>) {
  access.check_manager(tx)
  var block = saved(db, id)
  run = block.runs.swap_remove(seen.value.id) else return
  seen.check_unchanged(ListedRun { id: seen.value.id, run })
  db.blocks.put(id, block)
}

fn save_run(edit db: State, id: Str, run_id: Str, run: Run) {
  block = saved(db, id)
  _ = layouts.saved(db, run.layout_id)
  if not run.fits(block.outline) {
    fail calls.invalid("This block doesn't have all of those floors and flats.")
  }

  for other_id, other in block.runs {
    if other_id != run_id and other.overlaps(run) {
      fail calls.invalid(
        "Some of those flats are already in the run from floor {other.lowest} to {other.highest}."
      )
    }
  }

  var runs = block.runs
  runs[run_id] = run
  db.blocks.put(id, Block { outline: block.outline, runs })
}
