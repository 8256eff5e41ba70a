// Takes parts back, and reads what has been refunded.
import calls { ExportCall, Seen }
import test_tabs { BrowserTab }
import time
import server/scenarios { TestClient }
import ../../share/catalogue { Dollars, Item }
import ../cash_box
import ../flats { Renovation }
import ../orders
import ../parts { ListedPart }
import ../returns { Records, Slip, Tally }

pub const one_not_needed = Slip { quantity: 1, reason: :not_needed }

pub const faulty_exchange = Slip { quantity: 1, reason: :faulty, is_exchange: true }

pub fn misfit(number: Text?) -> Slip {
  Slip { quantity: 1, reason: :didnt_fit, fitted: Renovation { number, note: "Measured" } }
}

pub fn exchanged(slip: Slip) -> Slip { Slip { ..slip, is_exchange: true } }

pub fn take_in(clerk: TestClient, order_number: Int, slip: Slip) {
  clerk.send(taking(clerk, order_number, slip))
}

// The call that an up-to-date form would make.
pub fn taking(clerk: TestClient, order_number: Int, slip: Slip) -> ExportCall<()> {
  Records { line, sold } = clerk.send(Server.returns.records(order_number))
  offered = if slip.fitted is some(fitted) {
    item_numbered(sold, fitted.number)
  } else {
    line?.fitted
  }

  replaced = Seen.of(line?.exception?.renovation)
  Server.returns.take_back(tally_of(clerk, order_number), replaced, Seen.of(offered), slip)
}

fn tally_of(person: TestClient, order_number: Int) -> Seen<Tally> {
  taken_back = person.send(Server.orders.returns(order_number)).sum(it => it.quantity)
  Seen.of(Tally { order_number, taken_back })
}

fn item_numbered(sold: [ListedPart], number: Text?) -> Item? {
  part = try sold.first_where(it => it.versions.any(version => version.number == number))
  version = try part.versions.first_where(it => it.number == number)
  Item { number: version.number, kind: part.kind, hand: version.hand, listing: part.listing }
}

pub fn refunds_of(person: TestClient, order_number: Int) -> List<Dollars> {
  person.send(Server.orders.returns(order_number)).map(it => it.refund)
}

pub fn money_on(clerk: TestClient, day: Str) -> (Dollars, Dollars, Dollars) {
  found = clerk.send(Server.cash_box.takings(time.Date.parse(day)))
  (found.taken, found.refunded, found.net)
}

// ## The form

pub fn open_return_form(clerk: TestClient, reason: Str, number: Int = 1001) -> BrowserTab {
  tab = clerk.open_tab("/orders/{number}")
  tab.click("Take back")
  tab.type("Reason", reason)
  tab
}

pub fn record_fitted(tab: BrowserTab, part: Str) {
  tab.click("Record what's really fitted")
  tab.type("Which part", part)
  tab.type("Note for the flat's record", "Measured")
}
