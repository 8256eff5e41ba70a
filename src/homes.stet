// A resident says where they live, and sees that flat's fittings.
// residents.stet has the office's side.
import calls
import server/backend { Tx, User }
import server/private_rows { Private }
import ../share/building { Address, Flat, Outline }
import ../share/catalogue { Item }
import ./access
import ./fittings { ListedFitting }
import ./flats
import ./matching
import ./state { Home, State, exception_key }

pub type Standing = state.Standing
pub type Source = as_drawn | mirrored | exception

// `item` is none if a renovation has left a fitting that the counter has no part for.
pub data Offer {
  flat: Flat,
  fitting: ListedFitting,
  item: Item?,
  source: Source,
  is_in_stock: Bool,
}

pub data OwnHome {
  address: Address,
  standing: Standing,
  is_mirrored: Bool = false,
  offers: List<Offer> = [],
}

// Every block's floors and flats, by its id.
export query blocks(_: User, db: State) -> List<(Text, Outline)> {
  db.blocks.all().map(row => (row.key(), row.value().outline))
}

export query mine(user: User, db: State) -> OwnHome? {
  home = try access.home(db, access.viewer(user), user.id)
  if not matching.has_flat(db, home.flat) { return none }
  var own = OwnHome { address: flats.address_of(db, home.flat), standing: home.standing }
  if home.standing == :confirmed {
    own.is_mirrored = is_mirrored(db, home.flat)

    // The proof in privacy.stet can follow a `map` that reads the exceptions, but not a filter.
    offers = fittings.all(db).map(fitting => offer_in(db, home.flat, fitting))
    own.offers = offers.filter_map(found => found)
  }

  own
}

export query offer(user: User, db: State, fitting_id: Text) -> Offer {
  flat = access.own_flat(db, access.viewer(user))
  fitting = fittings.listed(fitting_id, fittings.saved(db, fitting_id))
  offer_in(db, flat, fitting) else fail calls.not_found("Your flat doesn't have that fitting.")
}

pub fn offer_in(db: State, flat: Flat, fitting: ListedFitting) -> Offer? {
  item = matching.fitted_item(db, flat, fitting.id)
  source = source_of(db, flat, fitting.id)
  if item is none and source != :exception { return none }
  is_in_stock = item is some(fitted) and db.on_shelf(fitted.number) > 0
  Offer { flat, fitting, item, source, is_in_stock }
}

fn source_of(db: State, flat: Flat, fitting_id: Str) -> Source {
  if db.exceptions.has(exception_key(flat, fitting_id)) { return :exception }
  if is_mirrored(db, flat) { :mirrored } else { :as_drawn }
}

fn is_mirrored(db: State, flat: Flat) -> Bool {
  matching.run_of(db, flat) is some(run) and run.mirrored.has(flat.name)
}

export mutation ask(_: User, edit db: State, edit tx: Tx, flat: Flat) {
  if access.home(db, access.author(tx), tx.user_id)?.standing == :confirmed {
    fail calls.invalid("Your flat has already been confirmed. If you've moved, tell the office.")
  }

  _ = flats.address_of(db, flat)
  db.homes.put(tx.user_id, Private(tx.user_id, Home { flat, standing: :waiting, since: tx.now }))
}
