// Places orders, moves them along, and lists them.
import calls { Seen }
import extra/data_table { Query }
import server/scenarios { TestClient }
import ../../share/order_status { Quantity }
import ../counter
import ../homes
import ../orders { Quote, Ticket }

pub fn quote_for(resident: TestClient, fitting_id: Str) -> Quote {
  offer = resident.send(Server.homes.offer(fitting_id))
  Quote { flat: offer.flat, fitting_id, item: offer.item else panic("there's no part") }
}

pub fn order_for(resident: TestClient, fitting_id: Str, quantity: Quantity = 1) -> Int {
  resident.send(Server.orders.place(Seen.of(quote_for(resident, fitting_id)), quantity))
}

pub fn ticket_of(person: TestClient, number: Int) -> Seen<Ticket> {
  Seen.of(person.send(Server.orders.one(number)).ticket)
}

pub fn collect(clerk: TestClient, number: Int) {
  clerk.send(Server.counter.set_aside(ticket_of(clerk, number)))
  clerk.send(Server.counter.hand_over(ticket_of(clerk, number)))
}

pub fn to_check(staff: TestClient) -> List<Int> {
  staff.send(Server.counter.list(:corrected, Query {})).rows.map(it => it.ticket.number)
}
