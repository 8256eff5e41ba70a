// The things that a resident can ask for, such as the kitchen's window handle.
import calls { Edit, Seen }
import fields
import server/backend { Staff, Tx }
import ../share/catalogue { Fitting, Kind, Name, Room }
import ./access
import ./names
import ./state { State }

pub data ListedFitting { key id: Text, room: Room, kind: Kind, name: Name }

pub ListedFitting is fields.Fields

pub fn listed(id: Str, fitting: Fitting) -> ListedFitting {
  ListedFitting { id, room: fitting.room, kind: fitting.kind, name: fitting.name }
}

// Returns them by room, and then by name.
pub fn all(db: State) -> List<ListedFitting> {
  unsorted = db.fittings.all().map(row => listed(row.key(), row.value()))
  unsorted.sorted_by(it => (Int(it.room), it.name.english[..]))
}

pub fn saved(db: State, id: Str) -> Fitting {
  db.fittings.get(id) else fail calls.not_found("That fitting is no longer listed.")
}

export query list(_: Staff, db: State) -> List<ListedFitting> { all(db) }

export mutation add(
  _: Staff,
  edit db: State,
  edit tx: Tx,
  name: Name,
  room: Room,
  kind: Kind,
) -> Text {
  access.check_manager(tx)
  id = tx.new_id()
  check_name_is_free(db, id, room, name)
  db.fittings.insert(id, Fitting { room, kind, name })
  id
}

export mutation rename(
  _: Staff,
  edit db: State,
  edit tx: Tx,
  id: Text,
  change: Edit<Name>,
) -> Name {
  access.check_manager(tx)
  var fitting = saved(db, id)
  fitting.name = change.over(fitting.name)
  check_name_is_free(db, id, fitting.room, fitting.name)
  db.fittings.put(id, fitting)
  fitting.name
}

export mutation delete(_: Staff, edit db: State, edit tx: Tx, id: Text, seen: Seen<Name>) {
  access.check_manager(tx)
  fitting = db.fittings.get(id) else return
  seen.check_unchanged(fitting.name)
  if db.uses_fitting(id) {
    fail calls.invalid("A layout or a flat still has this fitting.")
  }

  db.fittings.remove(id)
}

// A resident couldn't choose between two fittings that had the same room and name.
fn check_name_is_free(db: State, id: Str, room: Room, name: Name) {
  others = all(db).filter(other => other.id != id and other.room == room)
  if others.any(other => names.clash(other.name, name)) {
    fail calls.invalid("That room already has a fitting with this name.")
  }
}
