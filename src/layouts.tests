import test_tabs { css }
import server/scenarios { TestClient }
import ../share/catalogue { Kind, Name }
import ./account { signed_in }
import ./main { play }
import ./helpers/estate { add_handle, delete_part }

fn add_fitting(manager: TestClient, english: Title, kind: Kind) -> Text {
  manager.send(Server.fittings.add(Name { english }, :kitchen, kind))
}

test "a manager fills in a layout, and a copy of it is changed by itself"
    with scenarios, test_tabs {
  play(() => {
    manager = signed_in("admin")
    _ = (add_handle(manager), add_fitting(manager, "Window", :window_handle))
    tab = manager.open_tab("/layouts")
    tab.click("Add a layout")
    tab.type("Name", "Low")
    tab.click("Add")
    tab.click("Change Kitchen: Window")
    tab.type("Which part", "H-L")
    tab.click("Save")

    tab.click("Layouts")
    tab.click("Add a layout")
    tab.type("Name", "High")
    tab.type("Start with", "The parts of Low")
    tab.click("Add")
    expect tab.texts(css("tbody code")) == ["H-L", "H-R"]
    tab.click("Change Kitchen: Window")
    tab.type("Which part", "Not fitted, or not a part that we sell")
    tab.click("Save")
    tab.click("Rename")
    tab.type("Name", "Top")
    tab.click("Save")
    tab.click("Layouts")
    expect tab.texts(css(".tile strong")) == ["Low", "Top"]
    expect tab.texts(css(".tile small")) == ["1 fitting", "0 fittings"]

    tab.click("Low")
    tab.click("Delete layout")
    tab.click("Delete")
    expect tab.texts(css(".tile strong")) == ["Top"]
  })
}

test "a layout takes only a part that suits, and what it uses isn't deleted" with scenarios {
  play(() => {
    manager = signed_in("admin")
    (handle, id) = (add_handle(manager), manager.send(Server.layouts.add("Low", none)))
    (window, tap) =
      (add_fitting(manager, "Window", :window_handle), add_fitting(manager, "Tap", :tap))
    to_left: Edit<Text?> = Edit.of(none, some("H-L"))
    expect manager.send(Server.layouts.set_part(id, tap, to_left)) fails e
      and e.message == "H-L is the wrong kind of part for this fitting."

    _ = manager.send(Server.layouts.set_part(id, window, to_left))
    expect delete_part(manager, handle) fails e and e.message.contains("still uses")
    expect manager.send(Server.fittings.delete(window, Seen.of(Name { english: "Window" }))) fails e
      and e.message.contains("still has")
    expect manager.send(Server.layouts.add("low", none)) fails e and e.message.contains("this name")
  })
}
