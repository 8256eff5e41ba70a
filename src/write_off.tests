import calls { Edit }
import tasks
import test_tabs { BrowserTab, css }
import server/scenarios { TestClient, wait }
import ../share/catalogue { Kind, Listing, Name, Numbers, Pair }
import ../share/order_status { Quantity }
import ./account { signed_in }
import ./leftovers
import ./orders
import ./parts
import ./people { invited }
import ./returns { Slip }
import ./helpers/estate { delete_part, hoi_king, relist, resize, unplan }
import ./helpers/moving { living_at }
import ./helpers/ordering { cancel_own, order_for, set_aside, switch_part, ticket_of }
import ./helpers/returning { exchanged, one_not_needed, refunds_of, take_in }
import ./helpers/scenes { after_collecting, in_estate, restart }
import ./helpers/stock { lines_to_put_back, on_shelf, tray_of }

fn open_tray(clerk: TestClient) -> BrowserTab { clerk.open_tab("/counter?tray=to_put_back") }

test "a stay that didn't fit is written off, and can't fill its own replacement"
    with scenarios, test_tabs {
  after_collecting("kitchen_stay", 1, (ann, kit) => {
    manager = signed_in("admin")
    resize(manager, "stay", "350 mm")
    _ = manager.send(Server.parts.count("WS-300", Edit.of(19, 0)))
    take_in(kit, 1001, exchanged(Slip { quantity: 1, reason: :didnt_fit }))
    records = (ann.send(Server.orders.mine()), kit.send(Server.orders.returns(1001)))
    [line] = lines_to_put_back(kit) else panic("there should be one line")
    expect kit.send(Server.leftovers.put_back(line.order_number, line.place)) fails e
      and e.kind is :invalid

    expect ann.send(Server.leftovers.write_off(line.order_number, line.place)) fails e
      and e.kind is :forbidden

    (kits_tab, lams_tab) = (open_tray(kit), open_tray(invited("lam", :clerk).0))
    expect kits_tab.texts(css("tbody td"))[2..]
      == ["WS-300 Steel friction stay 300 mm", "1", "Write off"]
    lams_tab.set_network(:late_request(2s))
    for tab in [lams_tab, kits_tab] { tab.click("Write off 1 × WS-300 from 1001") }
    wait(10s)
    expect lams_tab.has_text(css("body"), "Those parts have already been put back or written off.")

    if each(false, true) { restart() }

    expect lines_to_put_back(kit).is_empty() and on_shelf(kit, "WS-300") == 0
    expect set_aside(kit, 1002) fails e and e.message.contains("the shelf has 0")
    expect refunds_of(ann, 1001) == [65]
    expect (ann.send(Server.orders.mine()), kit.send(Server.orders.returns(1001))) == records
  })
}

// Ann's order 1001, for WS-300 at 300 mm, has been set aside. The scene gets her and the manager.
fn after_setting_aside(quantity: Quantity, scene: fn(TestClient, TestClient)) {
  in_estate(() => {
    (ann, manager) = (living_at("ann", hoi_king(12, "B")), signed_in("admin"))
    number = order_for(ann, "kitchen_stay", quantity)
    set_aside(manager, number)
    scene(ann, manager)
  })
}

test "a press is refused if a change of size overtakes it, and a new price changes nothing"
    with scenarios, test_tabs {
  after_setting_aside(2, (ann, manager) => {
    cancel_own(ann, 1001)
    tab = open_tray(invited("kit", :clerk).0)
    tab.set_network(:late_request(2s))
    tab.click("Put back 2 × WS-300 from 1001")
    resize(manager, "stay", "350 mm")
    wait(10s)
    expect tab.has_text(css("body"), "so they can only be written off.")
    expect tray_of(manager) == ["2 of WS-300"] and on_shelf(manager, "WS-300") == 18

    tab.set_network(:late_request(2s))
    tab.click("Write off 2 × WS-300 from 1001")
    resize(manager, "stay", "300 mm")
    relist(manager, "stay", listing => { listing.price = 70 })
    wait(10s)
    expect tab.has_text(css("body"), "so put them back instead.")
    tab.set_network(:ok)
    tab.click("Put back 2 × WS-300 from 1001")
    expect tray_of(manager).is_empty() and on_shelf(manager, "WS-300") == 20
  })
}

test "what a switch to a new size leaves is written off, and the order still waits"
    with scenarios, test_tabs {
  after_setting_aside(1, (ann, manager) => {
    resize(manager, "stay", "350 mm")
    switch_part(ann, 1001)
    tab = open_tray(manager)
    expect tab.texts(css("tbody button")) == ["Write off"]
    tab.click("Write off 1 × WS-300 from 1001")
    expect tray_of(manager).is_empty() and on_shelf(manager, "WS-300") == 19
    ticket = ticket_of(ann, 1001).value
    expect (ticket.stage, ticket.item.listing.size) == (:placed, "350 mm")
  })
}

test "if its number has been given to another part, a return is put back only if it's the same"
    with scenarios {
  after_collecting("kitchen_tap", 1, (_, kit) => {
    manager = signed_in("admin")
    unplan(manager, "kitchen_tap", "TP-220")
    _ = manager.send(Server.parts.count("TP-220", Edit.of(3, 0)))
    delete_part(manager, "mixer")
    (kind, is_pair) = (each(Kind.tap, Kind.lock), each(false, true))
    numbers: Numbers = if is_pair {
      :pair(Pair { left: "TP-220", right: "TP-221" })
    } else {
      :single("TP-220")
    }

    listing = Listing { name: Name { english: "Other" }, size: "220 mm spout", price: 1 }
    _ = manager.send(Server.parts.add(listing, kind, numbers))

    take_in(kit, 1001, one_not_needed)
    [line] = lines_to_put_back(kit) else panic("there should be one line")
    is_same = kind == :tap and not is_pair
    expect line.may_put_back == is_same
    expect (kit.post_call(Server.leftovers.put_back(1001, line.place)).status() < 300) == is_same
    expect (kit.post_call(Server.leftovers.write_off(1001, line.place)).status() < 300) != is_same
    expect on_shelf(kit, "TP-220") == if is_same { 1 } else { 0 }
  })
}

test "a line leaves once, even if clerks press both buttons just as its size changes back"
    with scenarios {
  after_setting_aside(1, (ann, manager) => {
    cancel_own(ann, 1001)
    [line] = lines_to_put_back(manager) else panic("there should be one line")
    resize(manager, "stay", "350 mm")
    clerks = ["kit", "lam", "mei"].map(name => invited(name, :clerk).0)
    presses = [
      Server.leftovers.put_back(1001, line.place),
      Server.leftovers.write_off(1001, line.place),
      Server.leftovers.write_off(1001, line.place),
    ]
    old_size = line.item.listing
    undoing = Server.parts.update("stay", Edit.of(Listing { ..old_size, size: "350 mm" }, old_size))
    simulate(only: [], () => {
      replies = tasks.map_index(4, i => {
        if i == 3 { manager.post_call(undoing) } else { clerks[i].post_call(presses[i]) }
      })

      expect replies.all(reply => reply.status() < 500)
      done = replies[..3].count(reply => reply.status() < 300)
      expect done + lines_to_put_back(manager).size == 1
      expect on_shelf(manager, "WS-300") == if replies[0].status() < 300 { 20 } else { 19 }
    })
  })
}
