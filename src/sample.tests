import test_tabs { css }
import server/scenarios
import ./account { signed_in }
import ./main { play }

// Runs a scene on a server that has the sample estate.
pub fn in_estate(scene: fn()) {
  play(() => {
    signed_in("admin").send(Server.sample.load())
    scene()
  })
}

test "a manager loads the sample, but never over other records" with scenarios, test_tabs {
  play(() => {
    manager = signed_in("admin")
    tab = manager.open_tab("/blocks")
    tab.click("Load a sample estate")
    expect tab.texts(css(".tile small")) == ["232 flats on 29 floors", "156 flats on 26 floors"]
    expect tab.count(css(".tile .warning")) == 0 and not tab.is_visible("Load a sample estate")
    expect manager.send(Server.sample.load()) fails e and e.message.contains("has no records")
  })
}
