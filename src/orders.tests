import test_tabs { css }
import server/scenarios { TestClient, anonymous, wait }
import ./account { joined, signed_in }
import ./homes
import ./helpers/estate { delete_part, hoi_king, relist, renovate, unplan }
import ./helpers/moving { living_at, move_in, move_out }
import ./helpers/ordering {
  cancel_by_office, cancel_own, hand_over, order_for, quote_for, set_aside, ticket_of,
}
import ./helpers/scenes { in_estate, restart }

test "a resident orders, sees their orders, and cancels one" with scenarios, test_tabs {
  in_estate(() => {
    ann = living_at("ann", hoi_king(12, "B"))
    tab = ann.open_tab("/orders")
    tab.click("Find a part")
    _ = order_for(ann, "kitchen_window")
    tab.click("Cabinet hinge")
    tab.type("How many", "21")
    tab.click("Place order")
    expect tab.is_visible("Order from 1 to 20.")
    tab.type("How many", "3")
    expect tab.texts(css("output")) == ["HK$55.50"]
    tab.click("Place order")
    expect tab.address() == "/orders/1002"
    expect tab.texts(css(".order-facts dd"))
      == ["Ordered", "3", "HK$55.50", "ann", "Flat B, 12/F, Hoi King House"]

    tab.visit("/find/cabinet_hinge")
    tab.click("You already have order 1002 for this fitting.")
    tab.click("Cancel order")
    tab.click("Yes, cancel it")
    tab.click("My orders")
    expect tab.texts(css(".tile strong"))
      == ["Kitchen: Window handle × 1", "Kitchen: Cabinet hinge × 3"]
    expect tab.texts(css(".tile .stage")) == ["Ordered", "Cancelled"]
    expect tab.texts(css(".tile .price")) == ["HK$48.00", "HK$55.50"]
  })
}

test "a resident orders only for the flat where they're confirmed as living" with scenarios {
  in_estate(() => {
    (ann, bo, cy) =
      (living_at("ann", hoi_king(12, "B")), living_at("bo", hoi_king(13, "B")), joined("cy"))
    for_anns_flat = Server.orders.place(Seen.of(quote_for(ann, "gate_lock")), 1)
    cy.send(Server.homes.ask(hoi_king(12, "B")))
    expect bo.send(for_anns_flat) fails e and e.message == "You can only order for your own flat."
    expect cy.send(for_anns_flat) fails e and e.message.contains("confirm where you live")
    expect anonymous().send(for_anns_flat) fails e and e.kind is :signed_out

    manager = signed_in("admin")
    move_out(manager, "ann")
    expect ann.send(for_anns_flat) fails e and e.kind is :forbidden
  })
}

test "nobody sees or cancels another's order, even in the same flat" with scenarios {
  in_estate(() => {
    (ann, bo) = (living_at("ann", hoi_king(12, "B")), living_at("bo", hoi_king(12, "B")))
    number = order_for(ann, "gate_lock")
    expect bo.send(Server.orders.mine()).is_empty()
    expect bo.send(Server.orders.one(number)) fails e and e.kind is :not_found
    expect bo.send(Server.orders.cancel(ticket_of(ann, number))) fails e and e.kind is :not_found
  })
}

test "nothing is ordered if the part or the price isn't the one that was shown" with scenarios {
  in_estate(() => {
    (ann, manager) = (living_at("ann", hoi_king(12, "B")), signed_in("admin"))
    quote = quote_for(ann, "kitchen_window")
    if each(true, false) {
      renovate(manager, quote.flat, "kitchen_window", each(some("WH-120-L"), none))
    } else {
      relist(manager, "handle", listing => { listing.price = 480 })
    }

    expect ann.send(Server.orders.place(Seen.of(quote), 1)) fails e
      and e.message.contains("nothing was ordered")
  })
}

test "an order is placed once whatever the network does, and outlasts a restart"
    with scenarios, test_tabs {
  in_estate(() => {
    ann = living_at("ann", hoi_king(12, "B"))
    tab = ann.open_tab("/find/kitchen_window")
    tab.set_network(each(:lost_request(1), :lost_reply(1), :repeat(5s)))
    tab.click("Place order")
    wait(45s)
    restart()
    expect ann.send(Server.orders.mine()).map(it => it.ticket.item.number) == ["WH-120-R"]
    expect tab.address() == "/orders/1001"
  })
}

test "a resident switches to Chinese, and orders" with scenarios, test_tabs {
  in_estate(() => {
    tab = living_at("ann", hoi_king(12, "B")).open_tab("/")
    tab.click("中文")
    expect tab.texts(css("h1")) == ["海景樓 12樓 B室"]
    tab.click("客廳")
    tab.click("窗拉手")
    expect tab.texts(css(".item-card dd"))[1..3] == ["左款", "WH-120-L"]
    tab.click("確認訂購")
    expect tab.texts(css("h1")) == ["訂單 1001"]
  })
}

test "an order that a correction overtakes is refused, and the new part is shown"
    with scenarios, test_tabs {
  in_estate(() => {
    (ann, manager) = (living_at("ann", hoi_king(12, "B")), signed_in("admin"))
    tab = ann.open_tab("/find/kitchen_window")
    tab.set_network(:late_request(2s))
    tab.click("Place order")
    renovate(manager, hoi_king(12, "B"), "kitchen_window", "WH-150-L")
    wait(20s)
    expect tab.has_text(css("body"), "nothing was ordered")
      and tab.texts(css("code")) == ["WH-150-L"]
    expect ann.send(Server.orders.mine()).is_empty()
  })
}

test "a part that's out of stock can be ordered, and then can't be deleted"
    with scenarios, test_tabs {
  in_estate(() => {
    (ann, manager) = (living_at("ann", hoi_king(12, "B")), signed_in("admin"))
    tab = ann.open_tab("/find/gate_lock")
    expect tab.is_visible("In stock")
    tab.visit("/find/floor_drain")
    expect tab.is_visible("Out of stock, so it will take longer")
    tab.click("Place order")
    unplan(manager, "floor_drain", "DG-100")
    expect delete_part(manager, "grate") fails e
      and e.message == "An order for DG-100 is still open."
  })
}

test "one account can't bury the counter in orders, even by cancelling them"
    with scenarios, test_tabs {
  in_estate(() => {
    (ann, bo) = (living_at("ann", hoi_king(12, "B")), living_at("bo", hoi_king(12, "B")))
    for i in 0..100 {
      number = order_for(ann, "cabinet_hinge")
      if i % 2 == 0 { cancel_own(ann, number) }
    }

    wait(23h)
    expect order_for(ann, "gate_lock") fails e and e.message.contains("too many orders")
    tab = ann.open_tab("/find/gate_lock?lang=zh-HK")
    tab.click("確認訂購")
    expect tab.has_text(css("form"), "你今天下的訂單太多")
    expect order_for(bo, "gate_lock") == 1101
    cancel_own(ann, 1002)
    wait(2h)
    expect order_for(ann, "gate_lock") == 1102
  })
}

test "an order for someone's old flat isn't taken for one for their new flat"
    with scenarios, test_tabs {
  in_estate(() => {
    (ann, manager) = (living_at("ann", hoi_king(12, "B")), signed_in("admin"))
    _ = order_for(ann, "kitchen_window")
    move_out(manager, "ann")
    move_in(ann, "ann", hoi_king(21, "A"))
    tab = ann.open_tab("/find/kitchen_window")
    expect tab.texts(css("code")) == ["WH-150-L"]
    expect not tab.is_visible("You already have order 1001 for this fitting.")
  })
}

test "a resident is reminded of just their open orders for this fitting in this flat"
    with scenarios, test_tabs {
  in_estate(() => {
    (ann, manager) = (joined("ann"), signed_in("admin"))
    here = hoi_king(12, "B")
    var expected = List<Text>()
    for flat in [hoi_king(12, "A"), hoi_king(13, "B"), here] {
      move_in(ann, "ann", flat)
      for fitting_id in ["cabinet_hinge", "kitchen_stay"] {
        for stage in Stage.all {
          number = order_for(ann, fitting_id)
          bring_to(manager, number, stage)
          if flat == here and fitting_id == "cabinet_hinge" and stage is :placed | :ready {
            expected.push("You already have order {number} for this fitting.")
          }
        }
      }

      if flat != here { move_out(manager, "ann") }
    }

    expect ann.open_tab("/find/cabinet_hinge").texts(css(".alert")).sorted() == expected
  })
}

fn bring_to(clerk: TestClient, number: Int, stage: Stage) {
  if stage is :ready | :collected { set_aside(clerk, number) }
  if stage == :collected { hand_over(clerk, number) }
  if stage == :cancelled { cancel_by_office(clerk, number) }
}

test "a resident who reads Chinese is told in Chinese that a new price stopped their order"
    with scenarios, test_tabs {
  in_estate(() => {
    (ann, manager) = (living_at("ann", hoi_king(12, "B")), signed_in("admin"))
    tab = ann.open_tab("/find/kitchen_tap?lang=zh-HK")
    relist(manager, "mixer", listing => { listing.price = 999 })
    wait(5s)
    tab.click("確認訂購")
    expect tab.has_text(css("form"), "內容已有更改") and ann.send(Server.orders.mine()).is_empty()
  })
}
