// A resident says where they live. residents.stet has the office's side.
import calls
import server/backend { Tx, User }
import server/private_rows { Private }
import ../share/building { Address, Flat, Outline }
import ./access
import ./flats
import ./matching
import ./state { Home, State }

pub type Standing = state.Standing
pub data OwnHome { address: Address, standing: Standing }

// Every block's floors and flats, by its id.
export query blocks(_: User, db: State) -> List<(Text, Outline)> {
  db.blocks.all().map(row => (row.key(), row.value().outline))
}

export query mine(user: User, db: State) -> OwnHome? {
  home = try access.home(db, access.viewer(user), user.id)
  if not matching.has_flat(db, home.flat) { return none }
  OwnHome { address: flats.address_of(db, home.flat), standing: home.standing }
}

export mutation ask(_: User, edit db: State, edit tx: Tx, flat: Flat) {
  if access.home(db, access.author(tx), tx.user_id)?.standing == :confirmed {
    fail calls.invalid("Your flat has already been confirmed. If you've moved, tell the office.")
  }

  _ = flats.address_of(db, flat)
  db.homes.put(tx.user_id, Private(tx.user_id, Home { flat, standing: :waiting, since: tx.now }))
}
