// The money that the counter has taken and refunded on a day.
import time
import server/backend { Now, Staff }
import ../share/catalogue { Dollars }
import ./state { State, hong_kong_day }

pub data Takings { day: time.Date, taken: Dollars, refunded: Dollars, net: Dollars }

// With no day, this is for today.
export query takings(_: Staff, db: State, now: Now, picked: time.Date?) -> Takings {
  day = picked else hong_kong_day(now)
  taken = Dollars.units(db.orders.sum_by(it => it.paid_on, day))
  refunded = Dollars.units(db.returns.sum_by(it => it.refunded_on, day))
  Takings { day, taken, refunded, net: taken - refunded }
}
