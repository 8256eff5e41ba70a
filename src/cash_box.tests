import test_tabs { BrowserTab, css, open_blank_tab }
import extra/data_table { Query }
import server/scenarios { anonymous, becomes_true, wait }
import ./account { sign_in_by_form, signed_in }
import ./people { invited }
import ./returns { Slip }
import ./helpers/estate { anns_flat, hoi_king }
import ./helpers/moving { living_at }
import ./helpers/ordering { cancel_own, collect, order_at_counter, order_for, set_aside }
import ./helpers/returning { faulty_exchange, money_on, one_not_needed, take_in }
import ./helpers/scenes { after_collecting, in_estate, restart, wait_until }
import ./helpers/searching { found_on }

// Kit's browser is 16 hours behind Hong Kong.
fn counter_abroad() -> BrowserTab {
  tab = open_blank_tab()
  tab.set_time_zone("America/Los_Angeles")
  tab.visit("/counter")
  sign_in_by_form(tab, "kit", "a-password")
  tab
}

test "Returns lists each return, newest first and by Hong Kong time" with scenarios, test_tabs {
  after_collecting("cabinet_hinge", 3, (ann, kit) => {
    tab = counter_abroad()
    tab.click("Returns")
    expect tab.is_visible("There are no returns here.")

    collect(kit, order_for(ann, "gate_lock"))
    take_in(kit, 1001, one_not_needed)
    wait(1m)
    take_in(signed_in("admin"), 1002, Slip { quantity: 1, reason: :faulty })
    wait(1m)
    take_in(kit, 1001, Slip { quantity: 2, reason: :didnt_fit })
    expect becomes_true(15s, () => tab.texts(css(".order-link")) == ["1001", "1002", "1001"])
    expect tab.texts(css("tbody td"))[..14] == [
      "1001",
      "Flat B, 12/F, Hoi King House",
      "CH-35 Concealed hinge 35 mm cup",
      "2",
      "Didn't fit",
      "HK$37.00",
      "kit Mar 1, 2027, 5:02 PM",
      "1002",
      "Flat B, 12/F, Hoi King House",
      "GL-60-L Left-hand Sliding gate lock 60 mm backset",
      "1",
      "Faulty Written off",
      "HK$285.00",
      "Estate manager Mar 1, 2027, 5:01 PM",
    ]
  })
}

test "Returns is in pages, and is searched as the other tabs are" with scenarios, test_tabs {
  in_estate(() => {
    (ann, manager) = (living_at("ann", hoi_king(12, "B")), signed_in("admin"))
    collect(manager, order_at_counter(manager, anns_flat, "gate_lock"))
    take_in(manager, 1001, faulty_exchange)
    tab = manager.open_tab("/counter?tray=returns")
    for (search, found) in [
      ("12B", "1001"), ("2B", ""), ("mrs GL-60", "1001"), ("1002", ""), ("", "1001"),
    ] {
      expect (search, found_on(tab, search)) == (search, found)
      expect tab.is_focused(css("input[type=search]"))
    }

    for _ in 0..2 {
      number = order_for(ann, "cabinet_hinge", 13)
      collect(manager, number)
      for _ in 0..13 { take_in(manager, number, one_not_needed) }
    }

    expect becomes_true(15s, () => tab.is_visible("1–25 of 27"))
    tab.click("Next page")
    expect tab.texts(css(".order-link")) == ["1003", "1001"]
  })
}

fn wait_for_clock(hong_kong_time: Str) {
  wait_until(time.parse("2027-{hong_kong_time}:00+08:00") else panic("that's not a time"))
}

test "money counts on the Hong Kong day when it changes hands" with scenarios, test_tabs {
  in_estate(() => {
    (ann, (kit, _)) = (living_at("ann", hoi_king(12, "B")), invited("kit", :clerk))
    _ = [order_for(ann, "cabinet_hinge", 2), order_for(ann, "shower_head")]

    // Neither of these is ever paid for.
    set_aside(kit, order_for(ann, "kitchen_tap"))
    cancel_own(ann, order_for(ann, "gate_lock"))

    wait_for_clock("03-01T23:59")
    collect(kit, 1001)
    wait_for_clock("03-02T00:01")
    take_in(kit, 1001, one_not_needed)
    wait_for_clock("03-02T15:00")
    collect(kit, 1002)
    wait_for_clock("03-03T07:00")
    take_in(kit, 1002, one_not_needed)
    restart()

    tab = counter_abroad()
    tab.click("Returns")
    expect tab.value("Day, by Hong Kong time") == "2027-03-03"
    expect tab.texts(css(".takings dd")) == ["HK$0.00", "HK$95.00", "-HK$95.00"]
    for (day, money) in [
      ("2027-03-01", "HK$37.00 HK$0.00 HK$37.00"),
      ("2027-03-02", "HK$95.00 HK$18.50 HK$76.50"),
      ("2027-02-28", "HK$0.00 HK$0.00 HK$0.00"),
      ("9999-12-31", "HK$0.00 HK$0.00 HK$0.00"),
      ("", "HK$0.00 HK$95.00 -HK$95.00"),
    ] {
      tab.type("Day, by Hong Kong time", day)
      expect (day, tab.texts(css(".takings dd")).join(" ")) == (day, money)
    }
  })
}

test "a day begins at midnight in Hong Kong, in summer too" {
  for (at, day) in [
    ("2027-03-01T15:59:59.999Z", "2027-03-01"),
    ("2027-03-01T16:00:00Z", "2027-03-02"),
    ("2027-07-31T15:59:59.999Z", "2027-07-31"),
    ("2027-12-31T16:00:00Z", "2028-01-01"),
  ] {
    expect time.parse(at).map(it => hong_kong_day(it)) == time.Date.parse(day)
  }
}

test "only the office sees Returns or a day's money" with scenarios {
  after_collecting("cabinet_hinge", 1, (ann, kit) => {
    take_in(kit, 1001, one_not_needed)
    expect money_on(kit, "2027-03-01") == (18.50, 18.50, 0)
    for outsider in [ann, living_at("bo", hoi_king(12, "B")), anonymous()] {
      expect outsider.send(Server.returns.list(Query {})) fails e
        and e.kind is :forbidden | :signed_out
      expect money_on(outsider, "2027-03-01") fails e and e.kind is :forbidden | :signed_out
    }
  })
}
