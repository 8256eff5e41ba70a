import calls { Edit }
import test_tabs { BrowserTab, css }
import server/scenarios { TestClient, kill, start, wait }
import ./account { signed_in }
import ./corrections { resize }
import ./counter { lines_to_put_back, on_shelf }
import ./exchanges { exchanged }
import ./orders { ticket_of }
import ./parts
import ./people { invited }
import ./returns { Slip, after_collecting, refunds_of, take_in }

fn open_tray(clerk: TestClient) -> BrowserTab { clerk.open_tab("/counter?tray=to_put_back") }

test "a stay that didn't fit is written off, and can't fill its own replacement"
    with scenarios, test_tabs {
  after_collecting("kitchen_stay", 1, (ann, kit) => {
    manager = signed_in("admin")
    resize(manager, "stay", "350 mm")
    _ = manager.send(Server.parts.count("WS-300", Edit.of(19, 0)))
    take_in(kit, 1001, exchanged(Slip { quantity: 1, reason: :didnt_fit }))
    records = (ann.send(Server.orders.mine()), kit.send(Server.orders.returns(1001)))
    [line] = lines_to_put_back(kit) else panic("there should be one line")
    expect kit.send(Server.counter.put_back(line.order_number, line.step)) fails e
      and e.kind is :invalid

    (kits_tab, lams_tab) = (open_tray(kit), open_tray(invited("lam", :clerk).0))
    expect kits_tab.texts(css("tbody td"))[2..]
      == ["WS-300 Steel friction stay 300 mm", "1", "Write off"]
    lams_tab.set_network(:late_request(2s))
    for tab in [lams_tab, kits_tab] { tab.click("Write off 1 × WS-300 from 1001") }
    wait(10s)
    expect lams_tab.has_text(css("body"), "Those parts have already been put back or written off.")

    if each(false, true) {
      kill()
      start([])
    }

    expect lines_to_put_back(kit).is_empty() and on_shelf(kit, "WS-300") == 0
    expect kit.send(Server.counter.set_aside(ticket_of(kit, 1002))) fails e
      and e.message.contains("the shelf has 0")
    expect refunds_of(ann, 1001) == [65]
    expect (ann.send(Server.orders.mine()), kit.send(Server.orders.returns(1001))) == records
  })
}
