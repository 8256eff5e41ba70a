import test_tabs { css }
import server/scenarios
import ./account { signed_in }
import ./people { invited }
import ./helpers/estate { delete_block, hoi_king, item_in, plan_window, renovate, renovating }
import ./helpers/scenes { in_estate }

test "the floor decides the size, and a mirror image swaps only a handed part" with scenarios {
  in_estate(() => {
    manager = signed_in("admin")
    for (flat, handle, stay) in [
      (hoi_king(1, "A"), "WH-120-L", "WS-300"),
      (hoi_king(20, "B"), "WH-120-R", "WS-300"),
      (hoi_king(21, "B"), "WH-150-R", "WS-400"),
      (hoi_king(32, "G"), "WH-150-L", "WS-400"),
      (Flat { block_id: "hoi_yuet", floor: 17, name: "01" }, "WH-120-L", "WS-300"),
      (Flat { block_id: "hoi_yuet", floor: 18, name: "01" }, "WH-150-R", "WS-400"),
    ] {
      expect item_in(manager, flat, "kitchen_window")?.number == handle
      expect item_in(manager, flat, "kitchen_stay")?.number == stay
    }

    expect item_in(manager, hoi_king(20, "B"), "living_window")?.number == "WH-120-L"
    expect item_in(manager, hoi_king(20, "B"), "laundry_rack") is none
  })
}

test "there's no record for a skipped floor, or for a flat that isn't in the block" with scenarios {
  in_estate(() => {
    flat = each(hoi_king(14, "A"), hoi_king(0, "A"), hoi_king(33, "A"), hoi_king(3, "Z"))
    expect signed_in("admin").send(Server.flats.record(flat)) fails e
      and e.message == "The estate has no such flat."
  })
}

test "the office finds a flat by its address, or in the drawing of its block"
    with scenarios, test_tabs {
  in_estate(() => {
    tab = signed_in("admin").open_tab("/blocks")
    tab.type("Block", "Hoi Yuet House")
    tab.type("Floor", "G/F")
    tab.type("Flat", "04")
    tab.click("Look up")
    expect tab.texts(css("h1")) == ["Flat 04, G/F, Hoi Yuet House"]
    expect tab.texts(css("hgroup p")) == ["A mirror image of Two-bedroom, low (floors 0–17)"]
    expect tab.texts(css("tbody code"))[..4] == ["DH-135-R", "GL-60-L", "WH-120-L", "WS-300"]
    tab.click("Two-bedroom, low")
    expect tab.texts(css("tbody code"))[4..8] == ["WH-120-R", "WH-120-L", "WS-300", "WS-300"]

    tab.visit("/blocks/hoi_king")
    expect tab.count(css(".tower a")) == 232 and tab.count(css(".tower .mirrored")) == 116
    expect tab.texts(css(".storey:first-child .mirrored")) == ["B", "D", "F", "H"]
    expect tab.attribute("21/F D", "title") == "Three-bedroom, high, mirrored"
    for i, cell in ["21/F A", "21/F D", "20/F B", "20/F C"] {
      swatch = css(".runs li:nth-child({i + 1}) .swatch")
      expect tab.attribute(cell, "style") is some(colour)
        and tab.attribute(swatch, "style") == colour
    }

    expect tab.attribute("20/F C", "style") != tab.attribute("21/F C", "style")
    tab.click("20/F C")
    expect tab.texts(css("hgroup p")) == ["Built as drawn in Three-bedroom, low (floors 1–20)"]
  })
}

test "an exception overrides the layout, isn't mirrored, and is for one flat alone" with scenarios {
  in_estate(() => {
    (manager, flat) = (signed_in("admin"), hoi_king(12, "B"))
    renovate(manager, flat, "kitchen_window", "WH-150-L")
    renovate(manager, flat, "kitchen_tap", none)
    renovate(manager, flat, "laundry_rack", "LR-450")
    plan_window(manager, "WH-120-L", "WH-120-R")

    expect item_in(manager, flat, "kitchen_window")?.number == "WH-150-L"
    expect item_in(manager, flat, "kitchen_tap") is none
    expect item_in(manager, flat, "laundry_rack")?.number == "LR-450"
    for neighbour in [hoi_king(13, "B"), hoi_king(12, "F")] {
      expect item_in(manager, neighbour, "kitchen_window")?.number == "WH-120-L"
    }

    expect delete_block(manager, "hoi_king") fails e
      and e.message == "That would remove flat B on floor 12, which has an exception."
    expect manager.send(renovating(flat, "kitchen_window", "WH-150-R")) fails e
      and e.code == "changed_elsewhere"
    expect manager.send(renovating(hoi_king(14, "B"), "kitchen_tap", none)) fails e
      and e.kind is :not_found
  })
}

test "a clerk records an exception, sees it in the block, and removes it"
    with scenarios, test_tabs {
  in_estate(() => {
    tab = invited("kit", :clerk).0.open_tab("/blocks/hoi_king/12/B")
    tab.click("Exception for Kitchen: Window handle")
    tab.type("Which part", "WH-150-L")
    tab.type("Note for the office", "New windows")
    tab.click("Save")
    expect tab.texts(css("tbody code"))[6] == "WH-150-L"
    expect tab.texts(css(".exception")) == ["New windows kit, Mar 1, 2027"]

    tab.click("Whole block")
    expect tab.attribute(css(".tower .renovated"), "aria-label") == "12/F B"
    tab.click("12/F B")
    tab.click("Exception for Kitchen: Window handle")
    expect tab.texts(css("dialog code")) == ["WH-120-R"]
    tab.click("Remove exception")
    expect tab.texts(css("tbody code"))[6] == "WH-120-R" and tab.count(css("dialog")) == 0
  })
}

test "a clerk adds a fitting that the flat was built without" with scenarios, test_tabs {
  in_estate(() => {
    tab = signed_in("admin").open_tab("/blocks/hoi_king/12/B")
    expect tab.count(css("tbody tr")) == 14
    tab.click("Show fittings that it doesn't have")
    tab.click("Exception for Balcony: Laundry rack")
    tab.type("Which part", "LR-450")
    tab.type("Note for the office", "Added by the owner")
    tab.click("Save")
    tab.click("Show fittings that it doesn't have")
    expect tab.count(css("tbody tr")) == 15 and tab.texts(css("tbody code")).last() == "LR-450"
  })
}
