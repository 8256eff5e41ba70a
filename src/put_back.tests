import calls { Edit }
import tasks
import test_tabs { css }
import server/scenarios { TestClient, becomes_true, wait }
import ./account { signed_in }
import ./counter
import ./leftovers
import ./orders
import ./parts
import ./people { invited }
import ./helpers/estate { delete_part, hoi_king, plan_window, unplan }
import ./helpers/moving { living_at }
import ./helpers/ordering {
  cancel_by_office, cancel_own, order_for, set_aside, switch_part, ticket_of,
}
import ./helpers/scenes { in_estate, restart }
import ./helpers/stock { lines_to_put_back, on_shelf, put_all_back }

test "a cancelled order's lock isn't on the shelf until a clerk has put it back"
    with scenarios, test_tabs {
  in_estate(() => {
    ann = living_at("ann", hoi_king(12, "B"))
    ((kit, _), (lam, _)) = (invited("kit", :clerk), invited("lam", :clerk))
    set_aside(kit, order_for(ann, "gate_lock"))
    cancel_own(ann, 1001)
    cancelled = ann.send(Server.orders.one(1001))
    expect on_shelf(kit, "GL-60-L") == 0
    expect ann.open_tab("/find/gate_lock").is_visible("Out of stock, so it will take longer")
    filling = Server.counter.set_aside(ticket_of(kit, order_for(ann, "gate_lock")))
    expect kit.send(filling) fails e and e.message.contains("the shelf has 0")

    (kits_tab, lams_tab) = (kit.open_tab("/counter"), lam.open_tab("/counter"))
    for tab in [kits_tab, lams_tab] {
      tab.click("To put back (1)")
      expect tab.texts(css("tbody td"))[..4] == [
        "1001",
        "Flat B, 12/F, Hoi King House",
        "GL-60-L Left-hand Sliding gate lock 60 mm backset",
        "1",
      ]
    }

    lams_tab.set_network(:late_request(2s))
    for tab in [lams_tab, kits_tab] { tab.click("Put back 1 × GL-60-L from 1001") }
    wait(10s)
    expect lams_tab.has_text(css("body"), "Those parts have already been put back or written off.")
    expect on_shelf(kit, "GL-60-L") == 1
    expect kits_tab.is_visible("To put back (0)")
      and kits_tab.is_visible("There's nothing to put back.")
    expect ann.send(Server.orders.one(1001)) == cancelled
    kit.send(filling)
  })
}

test "an order that's switched and then cancelled leaves two lines, which a count leaves out"
    with scenarios, test_tabs {
  in_estate(() => {
    (ann, manager) = (living_at("ann", hoi_king(12, "B")), signed_in("admin"))
    set_aside(manager, order_for(ann, "kitchen_window", 2))
    plan_window(manager, "WH-120-L", "WH-150-L")
    switch_part(ann, 1001)
    set_aside(manager, 1001)
    cancel_by_office(manager, 1001)
    restart()
    expect (on_shelf(manager, "WH-120-R"), on_shelf(manager, "WH-150-R")) == (10, 4)

    tab = manager.open_tab("/parts")
    tab.click("Actions for WH-120-R")
    tab.click("Count stock")
    expect tab.has_text(css("dialog"), "waiting to be put back")
    tab.type("How many are on the shelf?", "9")
    tab.click("Save")

    tab.visit("/counter")
    tab.click("To put back (2)")
    expect tab.texts(css("tbody code")) == ["WH-120-R", "WH-150-R"]
    tab.click("Put back 2 × WH-120-R from 1001")
    tab.click("Put back 2 × WH-150-R from 1001")
    expect (on_shelf(manager, "WH-120-R"), on_shelf(manager, "WH-150-R")) == (11, 6)
  })
}

// Ann's order 1001, for the last GL-60-L, has been set aside and cancelled.
fn with_lock_in_tray(scene: fn(TestClient, TestClient)) {
  in_estate(() => {
    (ann, manager) = (living_at("ann", hoi_king(12, "B")), signed_in("admin"))
    set_aside(manager, order_for(ann, "gate_lock"))
    cancel_own(ann, 1001)
    scene(ann, manager)
  })
}

test "of three clerks who put back one line at once, one does" with scenarios {
  with_lock_in_tray((_, manager) => {
    clerks = ["kit", "lam", "mei"].map(name => invited(name, :clerk).0)
    line = copy lines_to_put_back(manager)[0]
    putting = Server.leftovers.put_back(line.order_number, line.place)
    simulate(only: [], () => {
      replies = tasks.map_index(3, i => clerks[i].post_call(putting))
      expect replies.count(reply => reply.status() < 300) == 1
    })

    expect on_shelf(manager, "GL-60-L") == 1 and lines_to_put_back(manager).is_empty()
  })
}

test "a part that's waiting to be put back can't be deleted" with scenarios {
  with_lock_in_tray((_, manager) => {
    unplan(manager, "gate_lock", "GL-60-R")
    _ = manager.send(Server.parts.count("GL-60-R", Edit.of(1, 0)))
    expect delete_part(manager, "gate_lock") fails e
      and e.message.contains("GL-60-L is waiting to be put back")
    put_all_back(manager)
    _ = manager.send(Server.parts.count("GL-60-L", Edit.of(1, 0)))
    delete_part(manager, "gate_lock")
  })
}

test "the tray is in pages, and is searched as the other tabs are" with scenarios, test_tabs {
  with_lock_in_tray((ann, manager) => {
    for _ in 0..26 {
      number = order_for(ann, "cabinet_hinge")
      set_aside(manager, number)
      cancel_own(ann, number)
    }

    tab = manager.open_tab("/counter")
    tab.click("To put back (27)")
    tab.click("Next page")
    expect tab.texts(css(".order-link")) == ["1026", "1027"]
    tab.type(css("input[type=search]"), "12B lock")
    expect becomes_true(5s, () => tab.texts(css(".order-link")) == ["1001"])
    expect tab.is_focused(css("input[type=search]"))
  })
}
