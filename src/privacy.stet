// Proves that a resident's queries give away nothing about an exception that isn't theirs to see.
// Nothing calls this code. privacy.tests tries every route, including any that's added later.
import server/backend { User }
import ../share/building { Flat }
import ./access
import ./fittings
import ./homes
import ./orders
import ./roles { Role }
import ./state { Exception, ExceptionKey, State, walk_in }

type Outcome<T, E> = replied(T) | refused(E)

fn outcome<T, E>(query: fn() -> T fails E) -> Outcome<T, E> {
  :replied(query() catch refusal { return :refused(refusal) })
}

// Whether the user may learn nothing from replacing this row with `other`. A resident may know
// which part the flat that they live in has, and no more. No account has the id `walk_in`.
fn is_secret(db: State, user: User, key: ExceptionKey, other: Exception?) -> Bool {
  if user.role >= Role.clerk.rank() or user.id == walk_in { return false }
  is_same_part = match (db.exceptions.get(key), other) {
    (some(was), some(now)) => was.choice == now.choice
    else => false
  }

  stored = db.homes.get(user.id) else return true
  home = access.open(access.viewer(user), stored) else return true
  is_same_part
    or home.standing != :confirmed
    or home.flat != Flat { block_id: key.0, floor: key.1, name: key.2 }
}

fn replace_exception(edit db: State, key: ExceptionKey, other: Exception?) {
  if other is some(exception) {
    db.exceptions.put(key, exception)
  } else {
    db.exceptions.remove(key)
  }
}

pub fn offer_keeps_secret(
  edit db: State,
  user: User,
  fitting_id: Text,
  key: ExceptionKey,
  other: Exception?,
) -> ProofOnly<Bool> fails nothing {
  claim result

  if not is_secret(db, user, key, other) { return proof_only(true) }
  before = outcome(() => homes.offer(user, db, fitting_id))
  replace_exception(edit db, key, other)
  after = outcome(() => homes.offer(user, db, fitting_id))
  proof_only(identical(before, after))
}

pub fn home_keeps_secret(
  edit db: State,
  user: User,
  key: ExceptionKey,
  other: Exception?,
) -> ProofOnly<Bool> fails nothing {
  claim result

  if not is_secret(db, user, key, other) { return proof_only(true) }
  before = outcome(() => homes.mine(user, db))
  was = copy db
  replace_exception(edit db, key, other)
  if access.home(db, access.viewer(user), user.id) is some(home) and home.standing == :confirmed {
    prove every fitting: fittings.ListedFitting {
      identical(homes.offer_in(was, home.flat, fitting), homes.offer_in(db, home.flat, fitting))
    }
  }

  after = outcome(() => homes.mine(user, db))
  proof_only(identical(before, after))
}

pub fn order_keeps_secret(
  edit db: State,
  user: User,
  number: Int,
  key: ExceptionKey,
  other: Exception?,
) -> ProofOnly<Bool> fails nothing {
  claim result

  if not is_secret(db, user, key, other) { return proof_only(true) }
  before = outcome(() => orders.one(user, db, number))
  replace_exception(edit db, key, other)
  after = outcome(() => orders.one(user, db, number))
  proof_only(identical(before, after))
}

pub fn returns_keep_secret(
  edit db: State,
  user: User,
  number: Int,
  key: ExceptionKey,
  other: Exception?,
) -> ProofOnly<Bool> fails nothing {
  claim result

  if not is_secret(db, user, key, other) { return proof_only(true) }
  before = outcome(() => orders.returns(user, db, number))
  replace_exception(edit db, key, other)
  after = outcome(() => orders.returns(user, db, number))
  proof_only(identical(before, after))
}

pub fn orders_keep_secret(
  edit db: State,
  user: User,
  key: ExceptionKey,
  other: Exception?,
) -> ProofOnly<Bool> fails nothing {
  claim result

  if not is_secret(db, user, key, other) { return proof_only(true) }
  before = outcome(() => orders.mine(user, db))
  was = copy db
  replace_exception(edit db, key, other)
  caller = access.viewer(user)
  prove every number: Int {
    identical(
      orders.shown(was, caller, number) catch _ { none },
      orders.shown(db, caller, number) catch _ { none },
    )
  }

  after = outcome(() => orders.mine(user, db))
  proof_only(identical(before, after))
}
