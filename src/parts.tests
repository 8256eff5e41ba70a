import test_tabs
import server/scenarios
import ./account { joined, signed_in }
import ./main { play }

test "the parts start empty, and only the office sees them" with scenarios, test_tabs {
  play(() => {
    expect signed_in("admin").open_tab("/parts").is_visible("There are no parts yet.")
    expect joined("ann").send(Server.parts.list()) fails e and e.kind is :forbidden
  })
}
