// Who may see and do what. An export that takes `Staff` is for the office, which may read every
// row. All other tests of who is asking are here.
import calls
import server/backend { Tx }
import ./roles

pub fn check_manager(tx: Tx) {
  if not roles.is_manager(tx.role) { fail calls.forbidden("Only a manager can do that.") }
}
