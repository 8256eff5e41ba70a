import tasks
import test_tabs { css }
import server/scenarios { becomes_true }
import ./account { signed_in }
import ./orders
import ./people { invited }
import ./helpers/estate { hoi_king }
import ./helpers/moving { living_at }
import ./helpers/ordering { cancel_own, order_for, quote_for, ticket_of }
import ./helpers/scenes { in_estate }
import ./helpers/stock { on_shelf, put_all_back }

test "a clerk sets an order aside and hands it over, as the resident watches"
    with scenarios, test_tabs {
  in_estate(() => {
    (ann, (kit, _)) = (living_at("ann", hoi_king(12, "B")), invited("kit", :clerk))
    anns_tab = ann.open_tab("/orders/{order_for(ann, "kitchen_window", 2)}")
    tab = kit.open_tab("/")
    tab.click("Set aside 1001")
    expect on_shelf(kit, "WH-120-R") == 10 and on_shelf(kit, "WH-120-L") == 12
    expect becomes_true(15s, () => anns_tab.has_text(css(".next"), "pay HK$96.00"))
    expect anns_tab.texts(css("nav .badge")) == ["1"]

    tab.click("Ready (1)")
    tab.click("Hand over 1001")
    expect tab.is_visible("Give ann 2 × WH-120-R, and take HK$96.00.")
    tab.click("Paid and collected")
    tab.click("All orders")
    tab.click("1001")
    expect tab.texts(css(".history span")) == ["Ordered", "Ready to collect", "Collected"]
    expect tab.texts(css(".history small")).map(it => it.first_bytes(3)) == ["ann", "kit", "kit"]
    expect cancel_own(ann, 1001) fails e and e.message.contains("already been collected")
    expect on_shelf(kit, "WH-120-R") == 10
  })
}

test "the queue has the oldest first, shows what's short, and can be searched"
    with scenarios, test_tabs {
  in_estate(() => {
    (ann, bo) = (living_at("ann", hoi_king(12, "B")), living_at("bo", hoi_king(30, "D")))
    _ = [
      order_for(ann, "gate_lock", 2),
      order_for(bo, "gate_lock"),
      order_for(bo, "kitchen_tap", 3),
    ]
    tab = signed_in("admin").open_tab("/counter")
    tab.click("Set aside 1003")
    expect tab.texts(css("[role=tab]"))
      == ["To fill (2)", "Ready (1)", "To check (0)", "To put back (0)", "All orders", "Returns"]
    expect tab.texts(css("nav .badge")) == ["2"]
    expect tab.texts(css(".order-link")) == ["1001", "1002"]
    expect tab.texts(css("tbody td"))[1..5] == [
      "ann Flat B, 12/F, Hoi King House",
      "GL-60-L Left-hand Sliding gate lock 60 mm backset",
      "2",
      "1 on the shelf",
    ]
    expect tab.count(css("tbody .danger")) == 1
    tab.click("Set aside 1001")
    expect tab.has_text(css("body"), "This order needs 2 of GL-60-L, and the shelf has 1.")

    tab.click("All orders")
    tab.type(css("input[type=search]"), "30d")
    expect becomes_true(5s, () => tab.texts(css(".order-link")) == ["1003", "1002"])

    tab.click("Parts")
    expect tab.texts(css("tr", showing: "GL-60-L"))[0].ends_with("HK$285.00 1 3")
    expect tab.texts(css("tr", showing: "TP-220"))[0].ends_with("HK$320.00 1 0")
  })
}

test "a long queue is in pages, and a resident's list has the newest first"
    with scenarios, test_tabs {
  in_estate(() => {
    ann = living_at("ann", hoi_king(12, "B"))
    for _ in 0..27 { _ = order_for(ann, "cabinet_hinge") }
    tab = signed_in("admin").open_tab("/counter")
    expect tab.is_visible("1–25 of 27")
    tab.click("Next page")
    expect tab.texts(css(".order-link")) == ["1026", "1027"]
    expect ann.open_tab("/orders").texts(css(".tile small"))[0] == "Order 1027 · Mar 1, 2027"
  })
}

test "a cancelled order's parts go back, and the resident is told why" with scenarios, test_tabs {
  in_estate(() => {
    (ann, manager) = (living_at("ann", hoi_king(12, "B")), signed_in("admin"))
    tab = manager.open_tab("/orders/{order_for(ann, "kitchen_tap", 3)}")
    if each(true, false) { tab.click("Set aside 1001") }
    tab.click("Cancel order")
    tab.type("Reason, which the resident will see", "The batch was faulty")
    tab.click("Yes, cancel it")
    put_all_back(manager)
    expect on_shelf(manager, "TP-220") == 4
    expect ann.open_tab("/orders/1001").is_visible("Cancelled: The batch was faulty")
  })
}

test "a clerk takes an order from someone at the counter, which a resident can't"
    with scenarios, test_tabs {
  in_estate(() => {
    (ann, (kit, _)) = (living_at("ann", hoi_king(12, "B")), invited("kit", :clerk))
    tab = kit.open_tab("/blocks/hoi_king/12/B")
    tab.click("Order Bathroom: Flush lever")
    tab.type("Their name and phone", "Mrs Ho")
    tab.type("How many", "2")
    tab.click("Place order")
    expect tab.texts(css("code")) == ["FL-200-R"]
    expect tab.texts(css(".order-facts dd"))[..4] == ["Ordered", "2", "HK$76.00", "Mrs Ho"]

    expect ann.send(Server.orders.mine()).is_empty()
    placing = Server.counter.place(Seen.of(quote_for(ann, "gate_lock")), "Ann", 1)
    expect ann.send(placing) fails e and e.kind is :forbidden
  })
}

test "an order takes its steps in turn, and only from a clerk" with scenarios {
  in_estate(() => {
    (ann, manager) = (living_at("ann", hoi_king(12, "B")), signed_in("admin"))
    placed = ticket_of(ann, order_for(ann, "kitchen_tap"))
    expect ann.send(Server.counter.set_aside(placed)) fails e and e.kind is :forbidden
    expect manager.send(Server.counter.hand_over(placed)) fails e
      and e.message.contains("isn't ready")
    manager.send(Server.counter.set_aside(placed))
    expect manager.send(Server.counter.set_aside(placed)) fails e and e.code == "changed_elsewhere"
    expect manager.send(Server.counter.set_aside(ticket_of(ann, 1001))) fails e
      and e.kind is :invalid
    expect on_shelf(manager, "TP-220") == 3
  })
}

test "of three clerks who reach for the last lock, one gets it" with scenarios {
  in_estate(() => {
    ann = living_at("ann", hoi_king(12, "A"))
    clerks = ["kit", "lam", "mei"].map(name => invited(name, :clerk).0)
    tickets = clerks.map(_ => ticket_of(ann, order_for(ann, "gate_lock")))
    simulate(only: [], () => {
      replies = tasks.map_index(3, i => clerks[i].post_call(Server.counter.set_aside(tickets[i])))
      expect replies.count(reply => reply.status() < 300) == 1
    })

    expect on_shelf(clerks[0], "GL-60-R") == 0
  })
}

test "parts leave the shelf once, even if the server crashes or its disk fails" with scenarios {
  set_time_limit(2m)
  in_estate(() => {
    (ann, manager) = (living_at("ann", hoi_king(12, "A")), signed_in("admin"))
    filling = Server.counter.set_aside(ticket_of(ann, order_for(ann, "kitchen_tap")))
    same_call = manager.with_header("idempotency-key", "first-try")
    _ = simulate(() => same_call.post_call(filling))
    same_call.send(filling)
    expect on_shelf(manager, "TP-220") == 3 and ticket_of(ann, 1001).value.stage == :ready
  })
}
