// Places orders, moves them along, and lists them.
import calls { Seen }
import extra/data_table { Query }
import server/scenarios { TestClient }
import ../../share/building { Flat }
import ../../share/catalogue { Title }
import ../../share/counter_tabs { Queue }
import ../../share/order_status { Quantity }
import ../counter
import ../homes
import ../orders { Quote, Ticket }
import ./estate { item_in }

pub fn quote_for(resident: TestClient, fitting_id: Str) -> Quote {
  offer = resident.send(Server.homes.offer(fitting_id))
  Quote { flat: offer.flat, fitting_id, item: offer.item else panic("there's no part") }
}

pub fn order_for(resident: TestClient, fitting_id: Str, quantity: Quantity = 1) -> Int {
  resident.send(Server.orders.place(Seen.of(quote_for(resident, fitting_id)), quantity))
}

pub fn order_at_counter(
  clerk: TestClient,
  flat: Flat,
  fitting_id: Str,
  customer: Title = "Mrs Ho",
) -> Int {
  item = item_in(clerk, flat, fitting_id) else panic("there's no part")
  clerk.send(Server.counter.place(Seen.of(Quote { flat, fitting_id, item }), customer, 1))
}

// ## An order's steps, each taken from an up-to-date screen

pub fn ticket_of(person: TestClient, number: Int) -> Seen<Ticket> {
  Seen.of(person.send(Server.orders.one(number)).ticket)
}

pub fn set_aside(clerk: TestClient, number: Int) {
  clerk.send(Server.counter.set_aside(ticket_of(clerk, number)))
}

pub fn hand_over(clerk: TestClient, number: Int) {
  clerk.send(Server.counter.hand_over(ticket_of(clerk, number)))
}

pub fn collect(clerk: TestClient, number: Int) {
  set_aside(clerk, number)
  hand_over(clerk, number)
}

pub fn cancel_own(resident: TestClient, number: Int) {
  resident.send(Server.orders.cancel(ticket_of(resident, number)))
}

pub fn cancel_by_office(clerk: TestClient, number: Int) {
  clerk.send(Server.counter.cancel(ticket_of(clerk, number), "Faulty"))
}

pub fn switch_part(person: TestClient, number: Int) {
  person.send(Server.orders.switch_part(ticket_of(person, number)))
}

pub fn keep_part(person: TestClient, number: Int) {
  person.send(Server.orders.keep_part(ticket_of(person, number)))
}

// ## The counter's lists

pub fn orders_in(clerk: TestClient, queue: Queue) -> List<Int> {
  clerk.send(Server.counter.list(queue, Query {})).rows.map(it => it.ticket.number)
}

pub fn to_check(staff: TestClient) -> List<Int> { orders_in(staff, :corrected) }
