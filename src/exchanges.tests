import test_tabs { css }
import extra/data_table { Query }
import server/scenarios { TestClient, becomes_true, checkpoint, wait }
import ./account { signed_in }
import ./counter
import ./flats
import ./homes
import ./orders
import ./returns { Slip }
import ./helpers/estate { anns_flat, hoi_king, item_in, plan_window, relist, resize }
import ./helpers/moving { living_at, move_in, move_out }
import ./helpers/ordering {
  cancel_own, collect, order_at_counter, order_for, orders_in, set_aside, to_check,
}
import ./helpers/returning {
  exchanged, faulty_exchange, misfit, open_return_form, record_fitted, refunds_of, take_in, taking,
}
import ./helpers/scenes { after_collecting, in_estate }
import ./helpers/stock { on_shelf, tray_of }

const misfit_exchange = Slip { quantity: 1, reason: :didnt_fit, is_exchange: true }

// Order 1001 has left no return, line, exception or replacement.
fn is_untouched(clerk: TestClient) -> Bool {
  refunds_of(clerk, 1001).is_empty()
    and tray_of(clerk).is_empty()
    and clerk.send(Server.flats.renovated("hoi_king")).is_empty()
    and orders_in(clerk, :everything) == [1001]
}

test "a replacement is the resident's own order, for the part that's really fitted" with scenarios {
  after_collecting("kitchen_window", 2, (ann, kit) => {
    _ = order_for(ann, "kitchen_window")
    take_in(kit, 1001, Slip { ..exchanged(misfit("WH-150-L")), quantity: 2 })
    expect refunds_of(kit, 1001) == [96] and tray_of(kit) == ["2 of WH-120-R"]
    expect orders_in(kit, :to_fill) == [1002, 1003] and to_check(kit) == [1002]
    mine = ann.send(Server.orders.mine())
    expect mine.map(it => (it.ticket.number, it.ticket.item.number, it.quantity, it.total))
      == [(1003, "WH-150-L", 2, 152), (1002, "WH-120-R", 1, 48), (1001, "WH-120-R", 2, 96)]
    expect (mine[0].customer, mine[0].history.map(it => it.person)) == ("ann", ["kit"])
    expect mine[0].replaces == 1001 and ann.send(Server.orders.returns(1001))[0].replacement == 1003
    expect item_in(kit, hoi_king(11, "B"), "kitchen_window")?.number == "WH-120-R"

    since = checkpoint()
    set_aside(kit, 1003)
    expect becomes_true(20s, () => not since.outgoing_calls("MAIL ann@example.com").is_empty())
    cancel_own(ann, 1003)
  })
}

test "a part that didn't fit isn't replaced by the same part, or by none" with scenarios {
  after_collecting("kitchen_window", 1, (_, kit) => {
    for (slip, why) in [
      (misfit_exchange, "the same part that didn't fit"),
      (exchanged(misfit("WH-120-R")), "the same part that didn't fit"),
      (exchanged(misfit(none)), "The records give no part"),
      (Slip { ..misfit_exchange, reason: :not_needed }, "isn't replaced"),
    ] {
      expect take_in(kit, 1001, slip) fails e and e.message.contains(why)
      expect is_untouched(kit)
    }

    plan_window(signed_in("admin"), "WH-120-L", "WH-150-L")
    take_in(kit, 1001, misfit_exchange)
    replacement = kit.send(Server.orders.one(1002))
    expect (replacement.ticket.item.number, replacement.total) == ("WH-150-R", 76)
  })
}

test "a new size makes it another part, and a new price doesn't" with scenarios {
  after_collecting("kitchen_stay", 1, (_, kit) => {
    relist(signed_in("admin"), "stay", listing => { listing.price = 70 })
    expect take_in(kit, 1001, misfit_exchange) fails e and e.message.contains("the same part")
    resize(signed_in("admin"), "stay", "350 mm")
    take_in(kit, 1001, misfit_exchange)
    expect refunds_of(kit, 1001) == [65] and kit.send(Server.orders.one(1002)).total == 70
  })
}

test "nothing is saved if the replacement's part or price isn't what was shown" with scenarios {
  after_collecting("kitchen_window", 1, (_, kit) => {
    (plain, corrected) =
      (taking(kit, 1001, faulty_exchange), taking(kit, 1001, exchanged(misfit("WH-150-L"))))
    plan_window(signed_in("admin"), "WH-120-L", "WH-150-L")
    relist(signed_in("admin"), "long_handle", listing => { listing.price = 80 })
    for call in [plain, corrected] {
      expect kit.send(call) fails e and e.message.contains("part or price has changed")
      expect is_untouched(kit)
    }
  })
}

test "a counter order's replacement is a counter order under the same name" with scenarios {
  in_estate(() => {
    (ann, manager) = (living_at("ann", hoi_king(12, "B")), signed_in("admin"))
    collect(manager, order_at_counter(manager, anns_flat, "gate_lock"))
    take_in(manager, 1001, faulty_exchange)
    expect refunds_of(manager, 1001) == [285] and tray_of(manager).is_empty()
    expect on_shelf(manager, "GL-60-L") == 0 and ann.send(Server.orders.mine()).is_empty()
    replacement = manager.send(Server.orders.one(1002))
    expect (replacement.customer, replacement.ticket.item.number) == ("Mrs Ho", "GL-60-L")
    expect replacement.may_decide
    expect collect(manager, 1002) fails e and e.message.contains("the shelf has 0")
  })
}

test "a former resident is refunded, but gets no replacement and learns nothing of the flat"
    with scenarios, test_tabs {
  after_collecting("kitchen_stay", 1, (ann, kit) => {
    move_out(kit, "ann")
    if each(false, true) { move_in(ann, "ann", hoi_king(13, "B")) }
    expect take_in(kit, 1001, exchanged(misfit("WS-400"))) fails e
      and e.message.contains("no longer lives in the flat")
    expect is_untouched(kit)
    take_in(kit, 1001, misfit("WS-400"))
    tab = ann.open_tab("/orders/1001")
    expect tab.is_visible("HK$65.00 refunded") and not tab.received_text().contains("WS-400")

    bo = living_at("bo", hoi_king(12, "B"))
    expect bo.send(Server.homes.offer("kitchen_stay")).item?.number == "WS-400"
    expect bo.send(Server.orders.mine()).is_empty()
    expect bo.send(Server.orders.one(1001)) fails e and e.kind is :not_found
    expect bo.send(Server.orders.returns(1001)) fails e and e.kind is :not_found
    for resident in [ann, bo] {
      expect resident.send(taking(kit, 1001, misfit("WS-400"))) fails e and e.kind is :forbidden
    }
  })
}

test "the daily limit neither counts a replacement nor refuses one" with scenarios {
  set_time_limit(2m)
  after_collecting("cabinet_hinge", 2, (ann, kit) => {
    take_in(kit, 1001, faulty_exchange)
    for _ in 0..99 { _ = order_for(ann, "kitchen_tap") }
    take_in(kit, 1001, faulty_exchange)
    expect order_for(ann, "kitchen_tap") fails e and e.message.contains("too many orders")
    expect ann.send(Server.orders.mine()).size == 102
  })
}

test "a return, its exception and its replacement are saved together, once, whatever goes wrong"
    with scenarios {
  set_time_limit(2m)
  after_collecting("kitchen_window", 2, (_, kit) => {
    call = taking(kit, 1001, exchanged(misfit("WH-150-L")))
    same_call = kit.with_header("idempotency-key", "first-try")
    _ = simulate(() => same_call.post_call(call))
    expect is_untouched(kit) or is_exchanged_once(kit)
    same_call.send(call)
    expect is_exchanged_once(kit)
  })
}

fn is_exchanged_once(clerk: TestClient) -> Bool {
  refunds_of(clerk, 1001) == [48]
    and tray_of(clerk) == ["1 of WH-120-R"]
    and item_in(clerk, hoi_king(12, "B"), "kitchen_window")?.number == "WH-150-L"
    and orders_in(clerk, :everything) == [1002, 1001]
}

// ## The form

test "the form shows the replacement and its total first, and the two orders link to each other"
    with scenarios, test_tabs {
  after_collecting("kitchen_window", 2, (ann, kit) => {
    tab = open_return_form(kit, "Didn't fit")
    tab.type("How many", "2")
    tab.click("Order a replacement")
    expect tab.texts(css(".replacement :is(code, output)")) == ["WH-120-R", "HK$96.00"]
    tab.click("Take back and refund")
    expect tab.has_text(css("dialog"), "the same part that didn't fit")

    record_fitted(tab, "Not fitted, or not a part that we sell")
    expect tab.is_visible("The records give no part for this fitting.")
    tab.click("Take back and refund")
    expect tab.has_text(css("dialog"), "no part to replace it with") and is_untouched(kit)

    tab.type("Which part", "WH-150-L")
    expect tab.texts(css(".refund, .replacement :is(code, output)"))
      == ["HK$96.00", "WH-150-L", "HK$152.00"]
    tab.click("Take back and refund")
    for reader in [tab, ann.open_tab("/orders/1001")] {
      reader.click("Replaced by order 1002")
      expect reader.texts(css(".order-facts dd"))[..4] == ["Ordered", "2", "HK$152.00", "ann"]
      expect reader.texts(css(".history small")) == ["kit · Mar 1, 2027, 9:00 AM"]
      reader.click("This replaces parts that were taken back from order 1001.")
      expect reader.address() == "/orders/1001"
    }

    chinese = ann.open_tab("/orders/1001?lang=zh-HK")
    chinese.click("已另開訂單 1002 換貨")
    expect chinese.is_visible("此訂單用以更換訂單 1001 退回的零件。")
  })
}

test "a replacement's new price is refused once, and then shown" with scenarios, test_tabs {
  after_collecting("kitchen_tap", 1, (_, kit) => {
    tab = open_return_form(kit, "Faulty")
    tab.click("Order a replacement")
    relist(signed_in("admin"), "mixer", listing => { listing.price = 350 })
    wait(20s)
    tab.click("Take back and refund")
    expect tab.has_text(css("dialog"), "part or price has changed") and is_untouched(kit)
    expect tab.texts(css("output")) == ["HK$320.00", "HK$350.00"]
    tab.click("Take back and refund")
    expect refunds_of(kit, 1001) == [320] and kit.send(Server.orders.one(1002)).total == 350
  })
}

test "a replacement follows the choices that still show after a change of reason"
    with scenarios, test_tabs {
  after_collecting("kitchen_window", 1, (_, kit) => {
    tab = open_return_form(kit, "Didn't fit")
    record_fitted(tab, "WH-150-L")
    tab.click("Order a replacement")
    reason = each("Faulty", "Not needed")
    tab.type("Reason", reason)
    tab.click("Take back and refund")
    replacements = kit.send(Server.counter.list(:to_fill, Query {})).rows
    expect replacements.map(it => it.ticket.item.number).join(" ")
      == if reason == "Faulty" { "WH-120-R" } else { "" }
    expect refunds_of(kit, 1001) == [48]
  })
}
