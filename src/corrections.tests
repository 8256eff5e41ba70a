import calls { Edit, Seen }
import tasks
import test_tabs { css }
import server/scenarios { TestClient }
import ../share/building { Run }
import ../share/catalogue { Listing, Name }
import ./account { signed_in }
import ./blocks
import ./counter
import ./orders
import ./parts
import ./helpers/estate { anns_flat, hoi_king, plan_window, relist, renovate, resize }
import ./helpers/moving { living_at, move_out }
import ./helpers/ordering {
  cancel_own, order_at_counter, order_for, set_aside, switch_part, ticket_of, to_check,
}
import ./helpers/scenes { in_estate }
import ./helpers/stock { on_shelf, put_all_back }

// Ann's flat is mirrored, so her order 1001 is for two of WH-120-R. The scene gets her and the
// manager.
fn with_two_handles_ordered(scene: fn(TestClient, TestClient)) {
  in_estate(() => {
    ann = living_at("ann", hoi_king(12, "B"))
    _ = order_for(ann, "kitchen_window", 2)
    scene(ann, signed_in("admin"))
  })
}

table Change  | gives: Str? {
  layout      | "WH-150-R"
  exception   | "WH-150-L"
  mirroring   | "WH-120-L"
  run_removed | none
}

fn make(manager: TestClient, change: Change) {
  runs = manager.send(Server.blocks.one("hoi_king")).runs
  listed = runs.first_where(it => it.run.layout_id == "small_low") else panic("it's in the sample")
  flipped = Run { ..listed.run, as_drawn: listed.run.mirrored, mirrored: listed.run.as_drawn }
  match change {
    :layout => plan_window(manager, "WH-120-L", "WH-150-L")
    :exception => renovate(manager, hoi_king(12, "B"), "kitchen_window", "WH-150-L")
    :mirroring => _ =
      manager.send(Server.blocks.update_run("hoi_king", listed.id, Edit.of(listed.run, flipped)))
    :run_removed => manager.send(Server.blocks.remove_run("hoi_king", Seen.of(listed)))
  }
}

test "each kind of correction flags an order, and leaves its part alone" with scenarios {
  with_two_handles_ordered((ann, manager) => {
    change = each(Change.layout, Change.exception, Change.mirroring, Change.run_removed)
    make(manager, change)
    ticket = ticket_of(ann, 1001).value
    expect ticket.item.number == "WH-120-R" and ticket == ticket_of(manager, 1001).value
    expect ticket.correction is some(correction) and correction.item?.number == change.gives
  })
}

test "an order keeps its price and wording, and isn't flagged for those" with scenarios {
  with_two_handles_ordered((ann, manager) => {
    placed = ticket_of(ann, 1001).value
    edited = Listing { ..placed.item.listing, name: Name { english: "Grip" }, price: 99 }
    _ = manager.send(Server.parts.update("handle", Edit.of(placed.item.listing, edited)))
    expect ticket_of(ann, 1001).value == placed
  })
}

test "a resident switches a ready order, which goes back to be filled" with scenarios, test_tabs {
  with_two_handles_ordered((ann, manager) => {
    set_aside(manager, 1001)
    make(manager, :layout)
    tab = ann.open_tab("/orders")
    expect tab.is_visible("Check the part")
    tab.click(css(".tile"))
    expect tab.texts(css("code")) == ["WH-120-R", "WH-150-R"]
    expect tab.has_text(css(".correction"), "HK$152.00")
    tab.click("Switch to this part")
    expect tab.texts(css("code")) == ["WH-150-R"]
    expect tab.texts(css(".order-facts dd"))[..3] == ["Ordered", "2", "HK$152.00"]
    expect tab.texts(css(".history span")).last() == "Switched from WH-120-R to WH-150-R"
    put_all_back(manager)
    expect on_shelf(manager, "WH-120-R") == 12 and on_shelf(manager, "WH-150-R") == 6
  })
}

test "a resident keeps their part, and is asked again only about a different one"
    with scenarios, test_tabs {
  with_two_handles_ordered((ann, manager) => {
    make(manager, :layout)
    tab = ann.open_tab("/orders/1001")
    expect tab.texts(css("nav .badge")) == ["1"]
    tab.click("Keep this part")
    expect tab.count(css("nav .badge")) == 0
      and manager.send(Server.counter.counts()).corrected == 0
    plan_window(manager, "WH-150-L", none)
    tab.reload()
    expect tab.texts(css(".correction button")) == ["Keep this part"]
    expect switch_part(ann, 1001) fails e and e.kind is :invalid
    plan_window(manager, none, "WH-120-L")
    expect ticket_of(ann, 1001).value.correction is none
  })
}

test "a clerk is warned before filling a flagged order, and can't switch it"
    with scenarios, test_tabs {
  with_two_handles_ordered((ann, manager) => {
    _ = order_for(ann, "gate_lock")
    unaware = ticket_of(manager, 1001)
    make(manager, :exception)
    expect manager.send(Server.counter.set_aside(unaware)) fails e and e.code == "changed_elsewhere"
    flagged = ticket_of(manager, 1001)
    expect manager.send(Server.orders.switch_part(flagged)) fails e and e.kind is :forbidden
    expect manager.send(Server.orders.keep_part(flagged)) fails e and e.kind is :forbidden

    tab = manager.open_tab("/counter")
    tab.click("To check (1)")
    expect tab.texts(css(".order-link")) == ["1001"]
    tab.click("Set aside 1001")
    tab.click("Fill it as ordered")
    expect on_shelf(manager, "WH-120-R") == 10
  })
}

test "a clerk decides for an order that was taken at the counter" with scenarios {
  with_two_handles_ordered((_, manager) => {
    number = order_at_counter(manager, anns_flat, "kitchen_window")
    make(manager, :exception)
    switch_part(manager, number)
    expect ticket_of(manager, number).value.item.number == "WH-150-L"
  })
}

test "nobody switches to a part that they weren't shown" with scenarios {
  with_two_handles_ordered((ann, manager) => {
    make(manager, :layout)
    shown = ticket_of(ann, 1001)
    make(manager, :exception)
    expect ann.send(Server.orders.switch_part(shown)) fails e and e.code == "changed_elsewhere"
  })
}

test "someone who has moved out can cancel, but learns no more about the flat"
    with scenarios, test_tabs {
  with_two_handles_ordered((ann, manager) => {
    move_out(manager, "ann")
    make(manager, :exception)
    expect manager.open_tab("/counter").is_visible("Has moved out")
    expect ticket_of(ann, 1001).value.correction is none
    expect switch_part(ann, 1001) fails e and e.kind is :forbidden
    cancel_own(ann, 1001)
  })
}

test "if a switch and a hand-over meet, just one of them happens" with scenarios {
  with_two_handles_ordered((ann, manager) => {
    set_aside(manager, 1001)
    make(manager, :layout)
    seen = ticket_of(ann, 1001)
    attempts = [
      (copy ann, Server.orders.switch_part(seen)),
      (copy manager, Server.counter.hand_over(seen)),
    ]
    simulate(only: [], () => {
      replies = tasks.map_index(2, i => attempts[i].0.post_call(attempts[i].1))
      expect replies.count(reply => reply.status() < 300) == 1
    })

    ticket = ticket_of(ann, 1001).value
    put_all_back(manager)
    outcome = "{ticket.stage.name} {ticket.item.number} {on_shelf(manager, "WH-120-R")}"
    expect outcome is "placed WH-150-R 12" | "collected WH-120-R 10"
  })
}

test "a new size is a correction, and keeping one's part answers only the size that was shown"
    with scenarios, test_tabs {
  in_estate(() => {
    (ann, manager) = (living_at("ann", hoi_king(12, "B")), signed_in("admin"))
    _ = order_for(ann, "kitchen_stay")
    relist(manager, "stay", listing => { listing.price = 70 })
    expect to_check(manager).is_empty() and ticket_of(ann, 1001).value.correction is none

    resize(manager, "stay", "350 mm")
    expect to_check(manager) == [1001]
    tab = ann.open_tab("/orders/1001")
    expect tab.texts(css(".choices dd:first-of-type")) == ["300 mm", "350 mm"]
    tab.click("Keep this part")
    expect to_check(manager).is_empty()

    resize(manager, "stay", "400 mm")
    expect to_check(manager) == [1001]
    tab.reload()
    tab.click("Switch to this part")
    expect tab.texts(css(".item-card dd")) == ["400 mm", "Fits either side", "WS-300", "HK$70.00"]
    expect to_check(manager).is_empty() and ticket_of(ann, 1001).value.correction is none
    expect tab.texts(css(".history span"))[1..] == [
      "Kept WS-300 at 300 mm, after its size changed to 350 mm",
      "Switched WS-300 to its new size, from 300 mm to 400 mm",
    ]
    tab.click("中文")
    expect tab.texts(css(".history span"))[1..] == [
      "WS-300 的尺寸改為 350 mm 後，已選擇保留原先的 300 mm",
      "已改用 WS-300 的新尺寸，由 300 mm 改為 400 mm",
    ]
  })
}

test "the history says so when a size is taken away" with scenarios, test_tabs {
  with_two_handles_ordered((ann, manager) => {
    resize(manager, "handle", "")
    switch_part(ann, 1001)
    expect ann.open_tab("/orders/1001").texts(css(".history span")).last()
      == "Switched WH-120-R to its new size, from 120 mm to (no size given)"
  })
}
