import calls { Seen }
import test_tabs { BrowserTab, css, open_blank_tab }
import server/scenarios { becomes_true, wait }
import ./account { sign_in_by_form, signed_in }
import ./counter
import ./exchanges { faulty_exchange }
import ./flats { hoi_king }
import ./orders { order_for, quote_for }
import ./residents { living_at }
import ./returns { Slip, after_collecting, collect, one_not_needed, take_in }
import ./sample { in_estate }

// Kit's browser is 16 hours behind Hong Kong.
fn counter_abroad() -> BrowserTab {
  tab = open_blank_tab()
  tab.set_time_zone("America/Los_Angeles")
  tab.visit("/counter")
  sign_in_by_form(tab, "kit", "a-password")
  tab
}

test "Returns lists each return, newest first and by Hong Kong time" with scenarios, test_tabs {
  after_collecting("cabinet_hinge", 3, (ann, kit) => {
    tab = counter_abroad()
    tab.click("Returns")
    expect tab.is_visible("There are no returns here.")

    collect(kit, order_for(ann, "gate_lock"))
    take_in(kit, 1001, one_not_needed)
    wait(1m)
    take_in(signed_in("admin"), 1002, Slip { quantity: 1, reason: :faulty })
    wait(1m)
    take_in(kit, 1001, Slip { quantity: 2, reason: :didnt_fit })
    expect becomes_true(15s, () => tab.texts(css(".order-link")) == ["1001", "1002", "1001"])
    expect tab.texts(css("tbody td"))[..14] == [
      "1001",
      "Flat B, 12/F, Hoi King House",
      "CH-35 Concealed hinge 35 mm cup",
      "2",
      "Didn't fit",
      "HK$37.00",
      "kit Mar 1, 2027, 5:02 PM",
      "1002",
      "Flat B, 12/F, Hoi King House",
      "GL-60-L Left-hand Sliding gate lock 60 mm backset",
      "1",
      "Faulty Written off",
      "HK$285.00",
      "Estate manager Mar 1, 2027, 5:01 PM",
    ]
  })
}

test "Returns is in pages, and is searched as the other trays are" with scenarios, test_tabs {
  in_estate(() => {
    (ann, manager) = (living_at("ann", hoi_king(12, "B")), signed_in("admin"))
    placing = Server.counter.place(Seen.of(quote_for(ann, "gate_lock")), "Mrs Ho", 1)
    collect(manager, manager.send(placing))
    take_in(manager, 1001, faulty_exchange)
    tab = manager.open_tab("/counter?tray=returns")
    for (search, found) in [("12B", 1), ("2B", 0), ("mrs GL-60", 1), ("1002", 0), ("", 1)] {
      tab.type(css("input[type=search]"), search)
      wait(2s)
      expect (search, tab.count(css(".order-link"))) == (search, found)
      expect tab.is_focused(css("input[type=search]"))
    }

    for _ in 0..2 {
      number = order_for(ann, "cabinet_hinge", 13)
      collect(manager, number)
      for _ in 0..13 { take_in(manager, number, one_not_needed) }
    }

    expect becomes_true(15s, () => tab.is_visible("1–25 of 27"))
    tab.click("Next page")
    expect tab.texts(css(".order-link")) == ["1003", "1001"]
  })
}
