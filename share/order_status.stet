// How far an order has got, and what has happened to it.
import ./catalogue { Fit, Item }

pub type Quantity = Int where 1 <= it <= 20, "Order from 1 to 20."

// An order is `ready` once its parts have been taken off the shelf and set aside.
pub type Stage = placed | ready | collected | cancelled

pub fn Stage.is_open(self) -> Bool { self is :placed | :ready }

pub type Step =
  | placed
  | set_aside
  | collected
  | cancelled(reason: Text)
  | switched_part(was: Fit, now: Fit)
  | kept_part(own: Fit, declined: Fit?)
  // Only an older release saved these two, which have no sizes.
  | switched(old_number: Text, new_number: Text)
  | kept(declined_number: Text?)

// What the records now give in place of an order's part, which may be no part at all.
pub data Correction { item: Item?, is_declined: Bool }

// Why collected parts came back.
pub type Reason = didnt_fit | faulty | not_needed

pub const returns_changed =
  "This order's returns have changed, so nothing was saved. Check them, and press again."
