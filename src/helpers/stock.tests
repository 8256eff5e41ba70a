// The shelf, and the tray "To put back".
import extra/data_table { Query }
import server/scenarios { TestClient }
import ../leftovers { ListedLeftover }
import ../parts

pub fn on_shelf(staff: TestClient, number: Str) -> Int {
  versions = staff.send(Server.parts.list()).flat_map(part => part.versions)
  (versions.first_where(it => it.number == number) else panic("not sold")).on_shelf
}

pub fn lines_to_put_back(staff: TestClient) -> List<ListedLeftover> {
  staff.send(Server.leftovers.list(Query {})).rows
}

pub fn tray_of(clerk: TestClient) -> List<Text> {
  lines_to_put_back(clerk).map(it => "{it.quantity} of {it.item.number}")
}

pub fn put_all_back(staff: TestClient) {
  for line in lines_to_put_back(staff) {
    staff.send(Server.leftovers.put_back(line.order_number, line.place))
  }
}
