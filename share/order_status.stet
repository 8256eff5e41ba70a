// How far an order has got, and what has happened to it.

pub type Quantity = Int where 1 <= it <= 20, "Order from 1 to 20."

// An order is `ready` once its parts have been taken off the shelf and set aside.
pub type Stage = placed | ready | collected | cancelled

pub fn Stage.is_open(self) -> Bool { self is :placed | :ready }

pub type Step = placed | set_aside | collected | cancelled(reason: Text)
