import calls { Edit }
import test_tabs { BrowserTab, css }
import server/scenarios { TestClient, wait }
import ../share/building { Run }
import ../share/catalogue { Listing, Name }
import ./account { signed_in }
import ./blocks
import ./fittings
import ./flats { Renovation }
import ./layouts
import ./parts
import ./helpers/estate { hoi_king, renovate, renovating }
import ./helpers/scenes { in_estate }

// Everything of the estate's that can be deleted.
type Record = block | run | layout | fitting | part | exception

const spare = Listing { name: Name { english: "Spare" }, size: "", price: 1 }

// Adds a record that nothing uses, and returns its id.
fn add(manager: TestClient, record: Record) -> Text {
  match record {
    :block | :run => "hoi_yuet"
    :layout => manager.send(Server.layouts.add("Spare", none))
    :fitting => manager.send(Server.fittings.add(spare.name, :kitchen, :tap))
    :part => manager.send(Server.parts.add(spare, :tap, :single("A-1")))
    :exception => {
      renovate(manager, hoi_king(12, "B"), "kitchen_tap", none)
      "kitchen_tap"
    }
  }
}

// Returns a tab in which one more press deletes the record, and the label to press.
fn about_to_delete(manager: TestClient, record: Record, id: Str) -> (BrowserTab, Text) {
  (address, presses): (Text, List<Text>) = match record {
    :block => ("/blocks/{id}", ["Delete block", "Delete"])
    :run => ("/blocks/{id}", ["Remove Floors 18–25: Two-bedroom, high", "Remove"])
    :layout => ("/layouts/{id}", ["Delete layout", "Delete"])
    :fitting => ("/fittings", ["Actions for Kitchen: Spare", "Delete", "Delete"])
    :part => ("/parts", ["Actions for A-1", "Delete", "Delete"])
    :exception => ("/blocks/hoi_king/12/B", ["Exception for Kitchen: Sink tap", "Remove exception"])
  }

  tab = manager.open_tab(address)
  for label in presses[..presses.size - 1] { tab.click(label) }
  (tab, presses[presses.size - 1])
}

fn change(manager: TestClient, record: Record, id: Str) {
  match record {
    :block | :run => {
      listed = copy manager.send(Server.blocks.one(id)).runs[0]
      shorter = Edit.of(listed.run, Run { ..listed.run, highest: 24 })
      _ = manager.send(Server.blocks.update_run(id, listed.id, shorter))
    }
    :layout => {
      tap: Edit<Text?> = Edit.of(none, some("TP-220"))
      _ = manager.send(Server.layouts.set_part(id, "kitchen_tap", tap))
    }
    :fitting =>
      _ = manager.send(Server.fittings.rename(id, Edit.of(spare.name, Name { english: "Tap" })))
    :part =>
      _ = manager.send(Server.parts.update(id, Edit.of(spare, Listing { ..spare, price: 2 })))
    :exception => {
      was = Renovation { number: none, note: "Renovated" }
      _ = manager.send(renovating(hoi_king(12, "B"), id, none, note: "Leaks", shown: was))
    }
  }
}

fn is_there(manager: TestClient, record: Record, id: Str) -> Bool {
  match record {
    :block => manager.send(Server.blocks.list()).any(it => it.id == id)
    :run => manager.send(Server.blocks.one(id)).runs.size == 2
    :layout => manager.send(Server.layouts.list()).any(it => it.id == id)
    :fitting => manager.send(Server.fittings.list()).any(it => it.id == id)
    :part => manager.send(Server.parts.list()).any(it => it.id == id)
    :exception => not manager.send(Server.flats.renovated("hoi_king")).is_empty()
  }
}

type Changed = not_at_all | before_the_press | while_it_is_sent

test "a record is deleted exactly when it's still as it was shown" with scenarios, test_tabs {
  set_time_limit(2m)
  (record, changed) = (each(Record.all), each(Changed.all))
  in_estate(() => {
    manager = signed_in("admin")
    id = add(manager, record)
    (tab, label) = about_to_delete(manager, record, id)
    if changed == :before_the_press {
      change(manager, record, id)
      wait(5s)
    }

    if changed == :while_it_is_sent { tab.set_network(:late_request(2s)) }
    tab.click(css("dialog button", text: label))
    if changed == :while_it_is_sent { change(manager, record, id) }
    wait(10s)
    expect is_there(manager, record, id) == (changed != :not_at_all)
  })
}
