// A layout says which part each fitting takes, in a flat that's built as it was drawn.
import calls { Edit, Seen }
import fields
import server/backend { Staff, Tx }
import ../share/catalogue { Item, Title }
import ./access
import ./fittings { ListedFitting }
import ./matching
import ./names
import ./parts
import ./state { Layout, State }

pub data ListedLayout { key id: Text, name: Title, fitting_count: Int }

// `item` is none if the layout doesn't have this fitting.
pub data LayoutLine { fitting: ListedFitting, item: Item?, mirrored: Item? }

pub LayoutLine is fields.Fields

pub data Sheet { name: Title, lines: List<LayoutLine> }

pub fn saved(db: State, id: Str) -> Layout {
  db.layouts.get(id) else fail calls.not_found("That layout has been deleted.")
}

export query list(_: Staff, db: State) -> List<ListedLayout> {
  db.layouts.all().map(row => ListedLayout {
    id: row.key(),
    name: row.value().name,
    fitting_count: db.planned.count_under(row.key()),
  })
}

export query sheet(_: Staff, db: State, id: Text) -> Sheet { sheet_of(db, id) }

fn sheet_of(db: State, id: Str) -> Sheet {
  lines = fittings.all(db).map(fitting => line(db, id, fitting))
  Sheet { name: saved(db, id).name, lines }
}

fn line(db: State, id: Str, fitting: ListedFitting) -> LayoutLine {
  drawn = db.planned.get((id, fitting.id))
    else return LayoutLine { fitting, item: none, mirrored: none }
  LayoutLine { fitting, item: db.item(drawn), mirrored: db.item(matching.mirrored(drawn)) }
}

// The new layout starts with the parts of the one that's `copied`.
export mutation add(_: Staff, edit db: State, edit tx: Tx, name: Title, copied: Text?) -> Text {
  access.check_manager(tx)
  id = tx.new_id()
  check_name_is_free(db, id, name)
  db.layouts.insert(id, Layout { name })
  if copied is some(original) {
    _ = saved(db, original)
    for ((_, fitting_id), choice) in db.planned.all().under(original).to_list() {
      db.planned.insert((id, fitting_id), choice)
    }
  }

  id
}

export mutation rename(
  _: Staff,
  edit db: State,
  edit tx: Tx,
  id: Text,
  change: Edit<Title>,
) -> Title {
  access.check_manager(tx)
  name = change.over(saved(db, id).name)
  check_name_is_free(db, id, name)
  db.layouts.put(id, Layout { name })
  name
}

// `change` has a part's number, or none to take the fitting out of the layout.
export mutation set_part(
  _: Staff,
  edit db: State,
  edit tx: Tx,
  id: Text,
  fitting_id: Text,
  change: Edit<Text?>,
) -> Text? {
  // The layout then has the very part that the manager is told was saved.
  claim if succeeds {
    match db.planned.row((id, fitting_id)) {
      some(choice) => result is not none and db.item(choice)?.number == result
      none => result is none
    }
  }

  access.check_manager(tx)
  _ = saved(db, id)
  fitting = fittings.saved(db, fitting_id)
  chosen = change.over(line(db, id, fittings.listed(fitting_id, fitting)).item?.number)
  match chosen {
    some(number) => db.planned.put((id, fitting_id), parts.choice_for(db, fitting, number))
    none => db.planned.remove((id, fitting_id))
  }

  chosen
}

export mutation delete(_: Staff, edit db: State, edit tx: Tx, id: Text, seen: Seen<Sheet>) {
  access.check_manager(tx)
  if not db.layouts.has(id) { return }
  seen.check_unchanged(sheet_of(db, id))
  if db.uses_layout(id) {
    fail calls.invalid("A run of floors still uses this layout.")
  }

  for key in db.planned.all().under(id).keys() { db.planned.remove(key) }
  db.layouts.remove(id)
}

fn check_name_is_free(db: State, id: Str, name: Str) {
  for row in db.layouts.all() {
    if row.key() != id and names.read_alike(row.value().name, name) {
      fail calls.invalid("Another layout already has this name.")
    }
  }
}
