import test_tabs { css }
import server/scenarios
import ./account { joined, signed_in }
import ./main { play }
import ./people { invited }
import ./helpers/estate { add_handle, delete_part, handle_listing }

test "the parts start empty, and only the office sees them" with scenarios, test_tabs {
  play(() => {
    expect signed_in("admin").open_tab("/parts").is_visible("There are no parts yet.")
    expect joined("ann").send(Server.parts.list()) fails e and e.kind is :forbidden
  })
}

test "a manager adds a part in two hands, counts one, and changes the price"
    with scenarios, test_tabs {
  play(() => {
    tab = signed_in("admin").open_tab("/parts")
    tab.click("Add a part")
    tab.type("Name", "Handle")
    tab.type("Size", "120 mm")
    tab.type("Price in HK$", "48")
    tab.type("Comes in", "Left and right versions")
    tab.type("Left-hand number", "H-L")
    tab.type("Right-hand number", "H-L")
    tab.click("Add")
    expect tab.has_text(css("dialog"), "The left and right versions need different numbers.")
    tab.type("Right-hand number", "H-R")
    tab.click("Add")

    tab.click("Actions for H-R")
    tab.click("Count stock")
    tab.type("How many are on the shelf?", "7")
    tab.click("Save")
    tab.click("Actions for H-L")
    tab.click("Edit")
    tab.type("Price in HK$", "52.5")
    tab.click("Save")
    expect tab.texts(css("tbody tr"))
      == ["Handle 120 mm H-L Left-hand HK$52.50 0 0", "Handle 120 mm H-R Right-hand HK$52.50 7 0"]
  })
}

test "no two parts share a number" with scenarios {
  play(() => {
    manager = signed_in("admin")
    _ = add_handle(manager)
    expect manager.send(Server.parts.add(handle_listing, :tap, :single("H-R"))) fails e
      and e.message == "Another part already has the number H-R."
  })
}

test "a count doesn't overwrite a newer one, and a part that's in stock isn't deleted"
    with scenarios {
  play(() => {
    (manager, (clerk, _)) = (signed_in("admin"), invited("kit", :clerk))
    id = add_handle(manager)
    _ = clerk.send(Server.parts.count("H-R", Edit.of(0, 5)))
    expect manager.send(Server.parts.count("H-R", Edit.of(0, 9))) fails e
      and e.code == "changed_elsewhere"
    expect delete_part(manager, id) fails e and e.message.contains("still on the shelf")
    absurd = Server.parts.count("H-R", Edit.of(5, Int.max_value()))
    expect clerk.send(absurd) fails e and e.message.contains("more than a shelf")
    _ = clerk.send(Server.parts.count("H-R", Edit.of(5, 0)))
    delete_part(manager, id)
    expect clerk.send(Server.parts.list()).is_empty()
  })
}
