// The office confirms who lives where.
import calls { Seen }
import fields
import server/backend { Staff, Tx }
import server/private_rows { Private }
import ../share/building { Address, Flat }
import ./access { Caller }
import ./account
import ./flats
import ./homes { Standing }
import ./state { database, Home, State }

// What a clerk decides on. A resident may name another flat while the clerk is checking the first.
pub data Tenancy { id: Text, flat: Flat, standing: Standing }
pub data Resident { tenancy: Tenancy, address: Address, name: Text, email: Text, since: Moment }

pub Resident is fields.Fields

// Returns the homes that are waiting or confirmed, by resident.
pub fn current(db: State, caller: Caller) -> Map<Text, Home> {
  var found = Map<Text, Home>()
  for id in db.homes.all().keys() {
    if access.home(db, caller, id) is some(home) and home.standing != :ended { found[id] = home }
  }

  found
}

export query list(staff: Staff) -> List<Resident> {
  db = database.state()
  current(db, access.office(staff)).map((id, home) => Resident {
    tenancy: Tenancy { id, flat: home.flat, standing: home.standing },
    address: flats.address_of(db, home.flat),
    name: account.name_of(db, id),
    email: database.members().get(id)?.name else "",
    since: home.since,
  })
}

export query waiting_count(_: Staff, db: State) -> Int { db.homes.all_by(it => it.waiting).count() }

export mutation confirm(_: Staff, edit db: State, edit tx: Tx, seen: Seen<Tenancy>) {
  decide(edit db, tx, seen, :confirmed)
}

// This is for someone who has moved out, or who never lived there.
export mutation end(_: Staff, edit db: State, edit tx: Tx, seen: Seen<Tenancy>) {
  decide(edit db, tx, seen, :ended)
}

fn decide(edit db: State, tx: Tx, seen: Seen<Tenancy>, standing: Standing) {
  // The decision is for the flat that the clerk checked, and for nobody else.
  claim if succeeds {
    db.homes.row(seen.value.id) is some(stored)
      and state.saved_home(stored) is some(now)
      and (now.flat, now.standing) == (seen.value.flat, standing)
      and db.homes.differs_only_at(old db.homes, seen.value.id)
  }

  id = seen.value.id
  home = access.home(db, access.author(tx), id) else fail calls.not_found()
  if home.standing == :ended {
    fail calls.invalid("They've already been turned down or moved out.")
  }

  seen.check_unchanged(Tenancy { id, flat: home.flat, standing: home.standing })
  db.homes.put(id, Private(id, Home { flat: home.flat, standing, since: tx.now }))
}
