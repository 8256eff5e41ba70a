// Reads and changes the estate's records: its parts, layouts, blocks and exceptions.
import calls { Edit, Seen }
import server/scenarios { TestClient }
import ../../share/building { Flat, Outline }
import ../../share/catalogue { Item, Listing, Name, Pair, ShortText }
import ../account { signed_in }
import ../blocks
import ../flats { Renovation }
import ../layouts
import ../parts

// Returns a flat in the sample's Hoi King House.
pub fn hoi_king(floor: Int, name: Str) -> Flat { Flat { block_id: "hoi_king", floor, name } }

pub fn item_in(staff: TestClient, flat: Flat, fitting_id: Str) -> Item? {
  lines = staff.send(Server.flats.record(flat)).lines
  (try lines.first_where(line => line.fitting.id == fitting_id)).fitted
}

// ## Parts

pub const handle_listing = Listing { name: Name { english: "Handle" }, size: "120 mm", price: 48 }

pub fn add_handle(manager: TestClient) -> Text {
  manager.send(Server.parts.add(handle_listing, :window_handle, :pair(Pair {
    left: "H-L",
    right: "H-R",
  })))
}

pub fn relist(manager: TestClient, id: Str, change: fn(edit Listing)) {
  listed = manager.send(Server.parts.list())
  was = copy (listed.first_where(it => it.id == id) else panic("not listed")).listing
  var now = copy was
  change(edit now)
  _ = manager.send(Server.parts.update(id, Edit.of(was, now)))
}

pub fn resize(manager: TestClient, id: Str, size: ShortText) {
  relist(manager, id, listing => { listing.size = size })
}

pub fn delete_part(manager: TestClient, id: Str) {
  listed = manager.send(Server.parts.list())
  part = listed.first_where(it => it.id == id) else panic("not listed")
  manager.send(Server.parts.delete(id, Seen.of(part.listing)))
}

// ## Layouts

pub fn unplan(manager: TestClient, fitting_id: Str, number: Text) {
  for layout in manager.send(Server.layouts.list()) {
    _ = manager.send(Server.layouts.set_part(layout.id, fitting_id, Edit.of(some(number), none)))
  }
}

pub fn delete_layout(manager: TestClient, id: Str) {
  manager.send(Server.layouts.delete(id, Seen.of(manager.send(Server.layouts.sheet(id)))))
}

// ## Blocks

pub fn rename_block(block_id: Text, name: Name) {
  manager = signed_in("admin")
  was = manager.send(Server.blocks.one(block_id)).outline
  _ = manager.send(Server.blocks.update(block_id, Edit.of(was, Outline { ..was, name })))
}

pub fn delete_block(manager: TestClient, id: Str) {
  manager.send(Server.blocks.delete(id, Seen.of(manager.send(Server.blocks.one(id)))))
}

// ## Exceptions

// Records a flat's first exception for a fitting.
pub fn renovate(staff: TestClient, flat: Flat, fitting_id: Str, number: Text?) {
  change: Edit<Renovation?> = Edit.of(none, some(Renovation { number, note: "Renovated" }))
  _ = staff.send(Server.flats.set_exception(flat, fitting_id, change))
}
