import test_tabs { css }
import server/scenarios
import ./account { signed_in }
import ./main { play }

test "fittings are listed by room, and each has its own name there" with scenarios, test_tabs {
  play(() => {
    tab = signed_in("admin").open_tab("/fittings")
    for (room, name) in [("Bathroom", "Tap"), ("Kitchen", "Tap"), ("Kitchen", "TAP ")] {
      tab.click("Add a fitting")
      tab.type("Name", name)
      tab.type("Which room", room)
      tab.type(css("select[name=kind]"), "Tap")
      tab.click("Add")
    }

    expect tab.is_visible("That room already has a fitting with this name.")
    tab.click("Cancel")
    tab.click("Actions for Bathroom: Tap")
    tab.click("Rename")
    tab.type("Name", "Basin tap")
    tab.click("Save")
    expect tab.texts(css("tbody tr")) == ["Tap Kitchen Tap", "Basin tap Bathroom Tap"]

    tab.click("Actions for Kitchen: Tap")
    tab.click("Delete")
    tab.click("Delete")
    expect tab.texts(css("tbody tr")) == ["Basin tap Bathroom Tap"]
  })
}
