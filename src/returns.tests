import tasks
import test_tabs { css }
import server/saved_state
import server/scenarios { anonymous, becomes_true, wait }
import ./account { signed_in }
import ./flats
import ./homes
import ./orders
import ./parts
import ./people { invited }
import ./roles { Role }
import ./helpers/estate { delete_part, hoi_king, item_in, relist, renovate, unplan }
import ./helpers/moving { living_at }
import ./helpers/ordering { cancel_own, collect, order_for, set_aside, to_check }
import ./helpers/returning {
  misfit, one_not_needed, open_return_form, record_fitted, refunds_of, take_in, taking,
}
import ./helpers/scenes { after_collecting, in_estate, restart, wait_until }
import ./helpers/stock { on_shelf, put_all_back, tray_of }

test "parts come back at the order's price, up to the number that was collected" with scenarios {
  after_collecting("kitchen_window", 3, (ann, kit) => {
    collected = ann.send(Server.orders.one(1001))
    relist(signed_in("admin"), "handle", listing => { listing.price = 60 })
    take_in(kit, 1001, one_not_needed)
    expect refunds_of(kit, 1001) == [48] and tray_of(kit) == ["1 of WH-120-R"]
    expect on_shelf(kit, "WH-120-R") == 9
    put_all_back(kit)
    expect on_shelf(kit, "WH-120-R") == 10

    for quantity in [3, 0, -1, Int.max_value()] {
      expect take_in(kit, 1001, Slip { quantity, reason: :not_needed }) fails e
        and e.message == "Take back at least 1, and no more than 2."
    }

    take_in(kit, 1001, Slip { quantity: 2, reason: :faulty, note: "Cracked" })
    expect tray_of(kit).is_empty() and on_shelf(kit, "WH-120-R") == 10
    expect take_in(kit, 1001, one_not_needed) fails e and e.message.contains("already been taken")

    restart()
    order = ann.send(Server.orders.one(1001))
    expect (order.ticket.stage, order.total, order.history.size) == (:collected, 144, 3)
    expect order.history == collected.history
    seen = ann.send(Server.orders.returns(1001))
    expect seen.map(it => (it.person, it.quantity, it.reason, it.refund))
      == [("kit", 1, :not_needed, 48), ("kit", 2, :faulty, 96)]
    expect seen.all(it => it.note is none and it.is_written_off is none)
    expect kit.send(Server.orders.returns(1001)).map(it => (it.note, it.is_written_off))
      == [(none, some(false)), (some("Cracked"), some(true))]
  })
}

test "only the office takes parts back, and only from a collected order" with scenarios {
  after_collecting("cabinet_hinge", 3, (ann, kit) => {
    call = taking(kit, 1001, one_not_needed)
    expect ann.send(call) fails e and e.kind is :forbidden
    expect anonymous().send(call) fails e and e.kind is :signed_out

    (placed, ready, cancelled) =
      (order_for(ann, "gate_lock"), order_for(ann, "gate_lock"), order_for(ann, "gate_lock"))
    set_aside(kit, ready)
    cancel_own(ann, cancelled)
    for number in [placed, ready, cancelled] {
      for person in [kit, signed_in("admin")] {
        expect take_in(person, number, one_not_needed) fails e
          and e.message == "Only a collected order can be taken back."
      }
    }
  })
}

test "of three clerks who each take back one hinge at once, one does" with scenarios {
  after_collecting("cabinet_hinge", 3, (_, kit) => {
    clerks = [kit, invited("lam", :clerk).0, invited("mei", :clerk).0]
    call = taking(kit, 1001, one_not_needed)
    simulate(only: [], () => {
      replies = tasks.map_index(3, i => clerks[i].post_call(call))
      expect replies.count(reply => reply.status() < 300) == 1
      expect replies.count(reply => reply.contains("returns have changed")) == 2
    })

    expect refunds_of(kit, 1001) == [18.50] and tray_of(kit) == ["1 of CH-35"]
  })
}

test "a clerk has 30 days from the collection, and a manager has no limit" with scenarios {
  in_estate(() => {
    (ann, _) = (living_at("ann", hoi_king(12, "B")), invited("kit", :clerk))
    _ = order_for(ann, "cabinet_hinge", 3)
    wait(48h)
    collect(signed_in("kit"), 1001)
    collected = signed_in("kit").send(Server.orders.one(1001)).history[2].at
    take_in(signed_in("kit"), 1001, one_not_needed)
    wait_until(collected + 24h * 30 - 1m)
    (kit, manager) = (signed_in("kit"), signed_in("admin"))
    call = taking(kit, 1001, one_not_needed)

    // A call takes time. The next test has the very instant.
    wait_until(collected + 24h * 30 - 10ms)
    kit.send(call)

    wait(1m)
    expect take_in(kit, 1001, one_not_needed) fails e and e.message.contains("only a manager")
    take_in(manager, 1001, one_not_needed)
    expect refunds_of(kit, 1001) == [18.50, 18.50, 18.50]
    expect tray_of(kit) == ["1 of CH-35", "1 of CH-35", "1 of CH-35"]
  })
}

test "exactly 30 days after the collection is still in time" {
  tx = saved_state.fake_tx("kit", Moment.epoch(), Role.clerk.rank())
  access.check_may_take_back(tx, Moment.epoch() - 720h)
  expect access.check_may_take_back(tx, Moment.epoch() - 720h - 1ms) fails e
    and e.kind is :forbidden
}

test "a part that's no longer sold is refunded and written off" with scenarios {
  after_collecting("kitchen_tap", 1, (_, kit) => {
    manager = signed_in("admin")
    unplan(manager, "kitchen_tap", "TP-220")
    _ = manager.send(Server.parts.count("TP-220", Edit.of(3, 0)))
    delete_part(manager, "mixer")
    take_in(kit, 1001, one_not_needed)
    expect kit.send(Server.orders.returns(1001)).map(it => (it.refund, it.is_written_off))
      == [(320, some(true))]
    expect tray_of(kit).is_empty()
  })
}

test "a returned part can't be deleted until it has been put back" with scenarios {
  after_collecting("kitchen_tap", 1, (_, kit) => {
    manager = signed_in("admin")
    take_in(kit, 1001, Slip { quantity: 1, reason: :didnt_fit })
    unplan(manager, "kitchen_tap", "TP-220")
    _ = manager.send(Server.parts.count("TP-220", Edit.of(3, 0)))
    expect delete_part(manager, "mixer") fails e and e.message.contains("waiting to be put back")
  })
}

// ## The order's page

test "a clerk sees the refund first, and the resident sees each return but never its note"
    with scenarios, test_tabs {
  after_collecting("kitchen_window", 3, (ann, kit) => {
    relist(signed_in("admin"), "handle", listing => { listing.price = 60 })
    tab = open_return_form(kit, "Not needed")
    expect tab.texts(css(".refund")) == ["HK$48.00"]
    tab.click("Take back and refund")
    expect tab.is_visible("Taken back. Refund HK$48.00.")

    tab.click("Take back")
    tab.type("Reason", "Faulty")
    tab.type("How many", "3")
    expect tab.count(css(".refund")) == 0
    tab.click("Take back and refund")
    expect tab.is_visible("Take back at least 1, and no more than 2.")
    tab.type("How many", "2")
    tab.type("Note for the office (optional)", "Cracked spindle")
    expect tab.texts(css(".refund")) == ["HK$96.00"]
    tab.click("Take back and refund")
    expect not tab.is_visible("Take back")
    expect tab.texts(css(".returns .exception, .returns .badge"))
      == ["Cracked spindle", "Written off"]

    anns_tab = ann.open_tab("/orders/1001")
    expect anns_tab.texts(css(".order-facts dd"))[..3] == ["Collected", "3", "HK$144.00"]
    expect anns_tab.texts(css(".history span")) == ["Ordered", "Ready to collect", "Collected"]
    expect anns_tab.texts(css(".returns :is(span, small, strong)")) == [
      "1 taken back: Not needed", "kit · Mar 1, 2027, 9:00 AM", "HK$48.00 refunded",
      "2 taken back: Faulty", "kit · Mar 1, 2027, 9:00 AM", "HK$96.00 refunded",
    ]
    anns_tab.click("中文")
    expect anns_tab.texts(css(".returns :is(span, strong)"))
      == ["已退回 1 件：不需要", "已退款 HK$48.00", "已退回 2 件：有損壞", "已退款 HK$96.00"]
    expect not anns_tab.received_text().contains("Cracked")
  })
}

test "only the office is offered Take back, on a collected order, and has to give a reason"
    with scenarios, test_tabs {
  after_collecting("cabinet_hinge", 3, (ann, kit) => {
    expect not ann.open_tab("/orders/1001").is_visible("Take back")
    expect not kit.open_tab("/orders/{order_for(ann, "gate_lock")}").is_visible("Take back")
    tab = kit.open_tab("/orders/1001")
    tab.click("Take back")
    tab.click("Take back and refund")
    expect tab.count(css(".field-error")) == 1 and refunds_of(kit, 1001).is_empty()
  })
}

test "the second of two clerks is told that the returns have changed, whether or not their page knew"
    with scenarios, test_tabs {
  has_heard = each(false, true)
  after_collecting("cabinet_hinge", 3, (_, kit) => {
    (first, second) =
      (open_return_form(kit, "Not needed"), open_return_form(invited("lam", :clerk).0, "Faulty"))
    if not has_heard {
      second.set_network(:late_request(2s))
      second.click("Take back and refund")
    }

    first.click("Take back and refund")
    wait(20s)
    if has_heard { second.click("Take back and refund") }
    expect second.is_visible(returns_changed) and refunds_of(kit, 1001) == [18.50]
    expect second.is_visible("3 collected, and 1 taken back so far.")

    second.click("Take back and refund")
    wait(20s)
    expect refunds_of(kit, 1001) == [18.50, 18.50]
  })
}

test "a return whose reply is lost is refunded once" with scenarios, test_tabs {
  after_collecting("cabinet_hinge", 3, (_, kit) => {
    tab = open_return_form(kit, "Not needed")
    tab.set_network(:lost_reply(1))
    tab.click("Take back and refund")
    expect becomes_true(1m, () => tab.is_visible("Taken back. Refund HK$18.50."))
    expect refunds_of(kit, 1001) == [18.50] and tab.count(css("dialog")) == 0
  })
}

// ## Correcting the flat

test "what's really fitted is recorded as an ordinary exception, for that flat alone"
    with scenarios, test_tabs {
  after_collecting("kitchen_window", 2, (ann, kit) => {
    _ = order_for(ann, "kitchen_window")
    tab = open_return_form(kit, "Didn't fit")
    record_fitted(tab, "WH-150-L")
    tab.click("Take back and refund")
    expect tray_of(kit) == ["1 of WH-120-R"] and to_check(kit) == [1002]
    expect ann.send(Server.homes.offer("kitchen_window")).item?.number == "WH-150-L"
    expect item_in(kit, hoi_king(11, "B"), "kitchen_window")?.number == "WH-120-R"
    tab.visit("/blocks/hoi_king/12/B")
    expect tab.texts(css(".exception")) == ["Measured kit, Mar 1, 2027"]
  })
}

test "an exception that's refused takes its return with it" with scenarios {
  after_collecting("kitchen_window", 1, (_, kit) => {
    for (slip, why) in [
      (misfit("TP-220"), "wrong kind of part"),
      (misfit("GONE"), "has been deleted"),
      (Slip { ..misfit("WH-150-L"), reason: :faulty }, "if the part didn't fit"),
      (Slip { ..misfit("WH-150-L"), reason: :not_needed }, "if the part didn't fit"),
      (Slip { ..misfit("WH-150-L"), quantity: 2 }, "no more than 1"),
    ] {
      expect take_in(kit, 1001, slip) fails e and e.message.contains(why)
    }

    expect refunds_of(kit, 1001).is_empty() and tray_of(kit).is_empty()
    expect kit.send(Server.flats.renovated("hoi_king")).is_empty()
  })
}

test "an exception that the clerk wasn't shown isn't replaced, but doesn't stop a plain return"
    with scenarios, test_tabs {
  after_collecting("kitchen_window", 2, (_, kit) => {
    (flat, plain) = (hoi_king(12, "B"), taking(kit, 1001, one_not_needed))
    tab = open_return_form(kit, "Didn't fit")
    record_fitted(tab, "WH-150-L")
    renovate(signed_in("admin"), flat, "kitchen_window", "WH-120-L")
    wait(20s)
    tab.click("Take back and refund")
    expect tab.has_text(css("dialog"), "The flat's exception has changed")
    expect tab.texts(css(".recorded code")) == ["WH-120-L"] and refunds_of(kit, 1001).is_empty()

    if each(true, false) {
      tab.click("Take back and refund")
      expect item_in(kit, flat, "kitchen_window")?.number == "WH-150-L"
    } else {
      kit.send(plain)
      expect item_in(kit, flat, "kitchen_window")?.number == "WH-120-L"
    }

    expect refunds_of(kit, 1001) == [48]
  })
}

test "an exception that's hidden by a change of reason isn't saved" with scenarios, test_tabs {
  after_collecting("kitchen_window", 1, (_, kit) => {
    tab = open_return_form(kit, "Didn't fit")
    record_fitted(tab, "WH-150-L")
    tab.type("Reason", "Faulty")
    tab.click("Take back and refund")
    expect refunds_of(kit, 1001) == [48] and kit.send(Server.flats.renovated("hoi_king")).is_empty()
  })
}

test "parts come back after their fitting has been deleted, though with no exception"
    with scenarios, test_tabs {
  after_collecting("kitchen_tap", 1, (_, kit) => {
    manager = signed_in("admin")
    unplan(manager, "kitchen_tap", "TP-220")
    name = kit.send(Server.orders.one(1001)).fitting
    manager.send(Server.fittings.delete("kitchen_tap", Seen.of(name)))
    expect take_in(kit, 1001, misfit("TP-220")) fails e and e.message.contains("no longer listed")
    tab = open_return_form(kit, "Didn't fit")
    expect not tab.is_visible("Record what's really fitted")
    tab.click("Take back and refund")
    expect tray_of(kit) == ["1 of TP-220"]
  })
}
