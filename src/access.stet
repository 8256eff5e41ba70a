// Who may see and do what. An export that takes `Staff` is for the office, which may read every
// row. All other tests of who is asking are here.
import calls
import server/backend { Staff, Tx, User }
import server/private_rows { Private }
import ../share/building { Flat }
import ./roles { Role }
import ./state { Home, Leftover, LeftoverKey, Order, Return, ReturnKey, State, walk_in }

// Who is asking. Only this module can make one, so an export can't ask as someone else.
pub check Caller { pub readonly id: Text, is_staff: Bool }

pub fn viewer(user: User) -> Caller {
  claim result.id == user.id and result.is_staff == (user.role >= Role.clerk.rank())

  Caller { id: user.id, is_staff: roles.is_staff(user.role) }
}

pub fn office(staff: Staff) -> Caller { Caller { id: staff.id, is_staff: true } }

pub fn author(tx: Tx) -> Caller {
  claim result.id == tx.user_id and result.is_staff == (tx.role >= Role.clerk.rank())

  Caller { id: tx.user_id, is_staff: roles.is_staff(tx.role) }
}

// A mail says only what the owner of its row may see. No export may call this, as main.stet claims.
pub fn addressee<T>(stored: Private<T>) -> Caller { Caller { id: stored.owner, is_staff: false } }

pub fn check_manager(tx: Tx) {
  if not roles.is_manager(tx.role) { fail calls.forbidden("Only a manager can do that.") }
}

// This is an export's only way into a private row.
pub fn open<T>(caller: Caller, stored: Private<T>) -> read T? {
  from stored
  claim (result is not none) == (caller.is_staff or stored.owner == caller.id)

  stored.read(private_rows.read_as(if caller.is_staff { stored.owner } else { caller.id }))
}

pub fn home(db: State, caller: Caller, resident_id: Str) -> Home? {
  stored = try db.homes.get(resident_id)
  open(caller, stored)
}

// Returns the flat whose fittings the caller may see and order.
pub fn own_flat(db: State, caller: Caller) -> Flat {
  if home(db, caller, caller.id) is some(own) and own.standing == :confirmed { return own.flat }
  fail calls.forbidden("The office has to confirm where you live first.")
}

// An order that the caller may see.
pub data Opened { number: Int, owner: Text, order: Order }

// A stranger can't tell someone else's order from one that doesn't exist.
pub fn order(db: State, caller: Caller, number: Int) -> Opened {
  if db.orders.get(number) is some(stored) and open(caller, stored) is some(found) {
    return Opened { number, owner: stored.owner, order: found }
  }

  fail calls.not_found("There's no such order.")
}

pub fn has_moved_out(db: State, caller: Caller, opened: Opened) -> Bool {
  if opened.owner == walk_in { return false }
  owners_home = home(db, caller, opened.owner) else return true
  owners_home.standing != :confirmed or owners_home.flat != opened.order.request.address.flat
}

// Someone who has moved out isn't told what has been done to the flat since.
pub fn may_see_correction(db: State, caller: Caller, opened: Opened) -> Bool {
  caller.is_staff or not has_moved_out(db, caller, opened)
}

// Whether the caller may switch or keep an order's part.
pub fn may_decide(db: State, caller: Caller, opened: Opened) -> Bool {
  if opened.owner == walk_in { return caller.is_staff }
  opened.owner == caller.id and not has_moved_out(db, caller, opened)
}

pub fn check_may_decide(db: State, caller: Caller, opened: Opened) {
  if not may_decide(db, caller, opened) {
    fail calls.forbidden(
      "Only the resident who placed this order can decide that, while they live in the flat."
    )
  }
}

pub fn check_is_own(caller: Caller, opened: Opened) {
  if opened.owner != caller.id { fail calls.forbidden("That isn't your order.") }
}

const clerks_time_limit = 24h * 30

// Only the office can take parts back, so this is asked only of a clerk or a manager.
pub fn check_may_take_back(tx: Tx, collected: Moment) {
  if tx.now - collected > clerks_time_limit and not roles.is_manager(tx.role) {
    fail calls.forbidden(
      "This order was collected over 30 days ago, so only a manager can take it back."
    )
  }
}

pub fn taken_back(db: State, caller: Caller, key: ReturnKey) -> Return? {
  stored = try db.returns.get(key)
  open(caller, stored)
}

pub fn note_on(caller: Caller, taken: Return) -> Text? {
  stored = try taken.note
  open(caller, stored)?.text
}

pub fn is_written_off(caller: Caller, taken: Return) -> Bool? {
  if caller.is_staff { taken.is_written_off } else { none }
}

pub fn leftover(db: State, caller: Caller, key: LeftoverKey) -> Leftover? {
  stored = try db.leftovers.get(key)
  open(caller, stored)
}

// A resident could follow their neighbours' orders by watching a count.
pub fn stock(db: State, caller: Caller, number: Str) -> Int? {
  if caller.is_staff { db.on_shelf(number) } else { none }
}
