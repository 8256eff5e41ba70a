// Moves residents in and out.
import calls { Seen }
import server/scenarios { TestClient }
import ../../share/building { Flat }
import ../account { joined, signed_in }
import ../homes
import ../residents { Tenancy }

// Returns a new resident, whose flat has been confirmed.
pub fn living_at(name: Str, flat: Flat) -> TestClient {
  resident = joined(name)
  move_in(resident, name, flat)
  resident
}

pub fn move_in(resident: TestClient, name: Str, flat: Flat) {
  manager = signed_in("admin")
  resident.send(Server.homes.ask(flat))
  manager.send(Server.residents.confirm(tenancy_of(manager, name)))
}

pub fn move_out(staff: TestClient, name: Str) {
  staff.send(Server.residents.end(tenancy_of(staff, name)))
}

pub fn tenancy_of(staff: TestClient, name: Str) -> Seen<Tenancy> {
  everyone = staff.send(Server.residents.list())
  Seen.of((everyone.first_where(it => it.name == name) else panic("not listed")).tenancy)
}
