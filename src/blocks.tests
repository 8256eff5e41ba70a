import test_tabs { BrowserTab, css }
import server/scenarios { wait }
import ../share/catalogue { Name }
import ./account { signed_in }
import ./layouts
import ./main { play }
import ./helpers/estate { delete_layout }

fn add_run_by_form(tab: BrowserTab, lowest: Int, highest: Int) {
  tab.click("Add a run")
  tab.type("From floor", "{lowest}")
  tab.type("To floor", "{highest}")
  tab.type("Layout", "Low")
  tab.click("Built as drawn: A")
  tab.click("Mirror images: B")
  tab.click("Add")
}

test "a manager adds a block, and gives its floors a layout" with scenarios, test_tabs {
  play(() => {
    manager = signed_in("admin")
    _ = manager.send(Server.layouts.add("Low", none))
    tab = manager.open_tab("/blocks")
    tab.click("Add a block")
    tab.type("Name", "Tower 1")
    tab.type("Highest floor", "15")
    tab.paste("Floors with no flats", "4, 14,")
    tab.paste("Flats on each floor", "a, b, c,")
    tab.click("Add")
    expect tab.texts(css("hgroup p")) == ["39 flats on 13 floors 39 flats have no layout"]

    add_run_by_form(tab, 1, 10)
    expect tab.is_visible("21 flats have no layout")
    add_run_by_form(tab, 10, 15)
    expect tab.is_visible("Some of those flats are already in the run from floor 1 to 10.")
    tab.type("From floor", "11")
    tab.click("Add")
    expect tab.texts(css(".runs strong")) == ["Floors 11–15: Low", "Floors 1–10: Low"]

    tab.click("Edit Floors 1–10: Low")
    tab.click("Mirror images: C")
    tab.click("Save")
    tab.click("Remove Floors 11–15: Low")
    tab.click(css("dialog button", text: "Remove"))
    expect tab.texts(css(".runs small")) == ["As drawn: A", "Mirrored: B, C"]
    expect tab.is_visible("12 flats have no layout")
  })
}

test "a run stays inside its block, and keeps its layout" with scenarios {
  play(() => {
    manager = signed_in("admin")
    outline = Outline { name: Name { english: "Tower 1" }, highest: 10, flats: ["A", "B"] }
    id = manager.send(Server.blocks.add(outline))
    layout_id = manager.send(Server.layouts.add("Low", none))
    run = Run { lowest: 1, highest: 10, layout_id, as_drawn: ["A"] }
    for outside in [
      Run { ..run, highest: 11 },
      Run { ..run, lowest: 0 },
      Run { ..run, mirrored: ["C"] },
    ] {
      expect manager.send(Server.blocks.add_run(id, outside)) fails e
        and e.message.contains("doesn't have")
    }

    manager.send(Server.blocks.add_run(id, run))
    lowered = Edit.of(outline, Outline { ..outline, highest: 9 })
    expect manager.send(Server.blocks.update(id, lowered)) fails e
      and e.message.contains("Change the run")
    expect delete_layout(manager, layout_id) fails e and e.message.contains("still uses")
  })
}

test "a mistake in a block's flats or floors is explained" with scenarios, test_tabs {
  play(() => {
    tab = signed_in("admin").open_tab("/blocks")
    tab.click("Add a block")
    tab.type("Name", "Tower 1")
    tab.type("Highest floor", "15")
    tab.click("Add")
    expect tab.has_text(css("dialog"), "A floor has from 1 to 60 flats.")
    tab.paste("Flats on each floor", "A B C,")
    tab.click("Add")
    expect tab.has_text(css("dialog"), "A flat's name has up to four capital letters or digits")
  })
}

test "a block isn't deleted with a run that was added while the manager was being asked"
    with scenarios, test_tabs {
  play(() => {
    manager = signed_in("admin")
    outline = Outline { name: Name { english: "Tower 1" }, highest: 10, flats: ["A", "B"] }
    (id, layout_id) =
      (manager.send(Server.blocks.add(outline)), manager.send(Server.layouts.add("Low", none)))
    tab = manager.open_tab("/blocks/{id}")
    tab.click("Delete block")
    run = Run { lowest: 1, highest: 10, layout_id, as_drawn: ["A"] }
    manager.send(Server.blocks.add_run(id, run))
    wait(5s)
    tab.click("Delete")
    expect manager.send(Server.blocks.list()).size == 1
  })
}
