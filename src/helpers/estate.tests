// Reads and changes the estate's records: its parts, layouts, blocks and exceptions.
import calls { Edit, ExportCall, Seen }
import server/scenarios { TestClient }
import ../../share/building { Flat, Outline }
import ../../share/catalogue { Item, Listing, Name, Note, Pair, ShortText }
import ../account { signed_in }
import ../blocks
import ../flats { Renovation }
import ../layouts
import ../parts

// Returns a flat in the sample's Hoi King House.
pub fn hoi_king(floor: Int, name: Str) -> Flat { Flat { block_id: "hoi_king", floor, name } }

// Most scenes have Ann live here. It's mirrored, so its kitchen window takes WH-120-R.
pub const anns_flat = hoi_king(12, "B")

pub fn item_in(staff: TestClient, flat: Flat, fitting_id: Str) -> Item? {
  (try line_in(staff, flat, fitting_id)).fitted
}

fn line_in(staff: TestClient, flat: Flat, fitting_id: Str) -> flats.FlatLine? {
  lines = staff.send(Server.flats.record(flat)).lines
  copy lines.first_where(line => line.fitting.id == fitting_id)
}

// ## Parts

pub const handle_listing = Listing { name: Name { english: "Handle" }, size: "120 mm", price: 48 }

pub fn add_handle(manager: TestClient) -> Text {
  manager.send(Server.parts.add(handle_listing, :window_handle, :pair(Pair {
    left: "H-L",
    right: "H-R",
  })))
}

pub fn relist(manager: TestClient, id: Str, change: fn(edit Listing)) {
  listed = manager.send(Server.parts.list())
  was = copy (listed.first_where(it => it.id == id) else panic("not listed")).listing
  var now = copy was
  change(edit now)
  _ = manager.send(Server.parts.update(id, Edit.of(was, now)))
}

pub fn resize(manager: TestClient, id: Str, size: ShortText) {
  relist(manager, id, listing => { listing.size = size })
}

pub fn delete_part(manager: TestClient, id: Str) {
  listed = manager.send(Server.parts.list())
  part = listed.first_where(it => it.id == id) else panic("not listed")
  manager.send(Server.parts.delete(id, Seen.of(part.listing)))
}

// ## Layouts

// Changes the kitchen window's part in the layout of Ann's flat. The numbers are for a flat that's
// as drawn, for which the sample has WH-120-L.
pub fn plan_window(manager: TestClient, was: Text?, now: Text?) {
  _ = manager.send(Server.layouts.set_part("small_low", "kitchen_window", Edit.of(was, now)))
}

// Takes a fitting out of every layout.
pub fn unplan(manager: TestClient, fitting_id: Str, number: Text) {
  for layout in manager.send(Server.layouts.list()) {
    _ = manager.send(Server.layouts.set_part(layout.id, fitting_id, Edit.of(some(number), none)))
  }
}

pub fn delete_layout(manager: TestClient, id: Str) {
  manager.send(Server.layouts.delete(id, Seen.of(manager.send(Server.layouts.sheet(id)))))
}

// ## Blocks

pub fn rename_block(block_id: Text, name: Name) {
  manager = signed_in("admin")
  was = manager.send(Server.blocks.one(block_id)).outline
  _ = manager.send(Server.blocks.update(block_id, Edit.of(was, Outline { ..was, name })))
}

pub fn delete_block(manager: TestClient, id: Str) {
  manager.send(Server.blocks.delete(id, Seen.of(manager.send(Server.blocks.one(id)))))
}

// ## Exceptions

pub fn exception_in(staff: TestClient, flat: Flat, fitting_id: Str) -> Renovation? {
  (try line_in(staff, flat, fitting_id)).exception?.renovation
}

// The call that a form makes if it showed the exception `shown`.
pub fn renovating(
  flat: Flat,
  fitting_id: Str,
  number: Text?,
  note: Note = "Renovated",
  shown: Renovation? = none,
) -> ExportCall<Renovation?> {
  Server.flats.set_exception(flat, fitting_id, Edit.of(shown, some(Renovation { number, note })))
}

// Records an exception, in place of any that the fitting has.
pub fn renovate(
  staff: TestClient,
  flat: Flat,
  fitting_id: Str,
  number: Text?,
  note: Note = "Renovated",
) {
  shown = exception_in(staff, flat, fitting_id)
  _ = staff.send(renovating(flat, fitting_id, number, note: note, shown: shown))
}

pub fn remove_exception(staff: TestClient, flat: Flat, fitting_id: Str) {
  seen = Seen.of(exception_in(staff, flat, fitting_id) else panic("there's no exception"))
  staff.send(Server.flats.remove_exception(flat, fitting_id, seen))
}
