import test_tabs { css }
import server/scenarios
import ./account { joined, signed_in }
import ./helpers/estate { hoi_king, renovate }
import ./helpers/moving { living_at }
import ./helpers/scenes { in_estate }

test "a resident of a mirrored flat finds a part by its room and its name"
    with scenarios, test_tabs {
  in_estate(() => {
    tab = living_at("ann", hoi_king(21, "B")).open_tab("/")
    expect tab.texts(css(".plan.mirrored button"))
      == ["Living room", "Main bedroom", "Second bedroom", "Entrance", "Kitchen", "Bathroom"]
    tab.click("Bathroom")
    expect tab.texts(css(".tile strong")) == ["Floor drain", "Flush lever", "Shower head"]
    expect tab.texts(css(".tile .price")) == ["HK$25.00", "HK$38.00", "HK$95.00"]
    expect tab.texts(css(".tile .badge")) == ["Right-hand"]

    tab.click("Kitchen")
    tab.click("Window handle")
    expect tab.texts(css(".item-card dd")) == ["150 mm", "Right-hand", "WH-150-R", "HK$76.00"]
    expect tab.has_text(css(".reason"), "the right-hand version")
      and tab.count(css(".flipped")) == 0
    tab.visit("/find/living_window")
    expect tab.has_text(css(".reason"), "the left-hand version") and tab.count(css(".flipped")) == 1
    tab.visit("/find/kitchen_stay")
    expect tab.texts(css(".item-card dd")) == ["400 mm", "Fits either side", "WS-400", "HK$110.00"]
  })
}

test "a resident sees what a renovation left, but not the clerk's note" with scenarios, test_tabs {
  in_estate(() => {
    (manager, flat) = (signed_in("admin"), hoi_king(12, "A"))
    renovate(manager, flat, "kitchen_window", "WH-150-R")
    renovate(manager, flat, "kitchen_tap", none)
    ann = living_at("ann", flat)
    expect not ann.post_call(Server.homes.mine()).contains("Renovated")

    tab = ann.open_tab("/")
    expect tab.count(css(".plan.mirrored")) == 0
    expect tab.texts(css("div.tile strong")) == ["Sink tap"]
    tab.click("Window handle")
    expect tab.texts(css("code")) == ["WH-150-R"]
      and tab.has_text(css(".reason"), "for your flat alone")
  })
}

test "nobody sees a flat's fittings until they're confirmed as living there" with scenarios {
  in_estate(() => {
    ann = joined("ann")
    ann.send(Server.homes.ask(hoi_king(12, "B")))
    expect ann.send(Server.homes.mine()) is some(home) and home.offers.is_empty()
    expect ann.send(Server.homes.offer("kitchen_window")) fails e and e.kind is :forbidden
  })
}
