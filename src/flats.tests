import test_tabs { css }
import server/scenarios { TestClient }
import ./account { signed_in }
import ./sample { in_estate }

// Returns a flat in the sample's Hoi King House.
pub fn hoi_king(floor: Int, name: Str) -> Flat { Flat { block_id: "hoi_king", floor, name } }

pub fn item_in(staff: TestClient, flat: Flat, fitting_id: Str) -> Item? {
  lines = staff.send(Server.flats.record(flat)).lines
  (try lines.first_where(line => line.fitting.id == fitting_id)).built
}

test "the floor decides the size, and a mirror image swaps only a handed part" with scenarios {
  in_estate(() => {
    manager = signed_in("admin")
    for (flat, handle, stay) in [
      (hoi_king(1, "A"), "WH-120-L", "WS-300"),
      (hoi_king(20, "B"), "WH-120-R", "WS-300"),
      (hoi_king(21, "B"), "WH-150-R", "WS-400"),
      (hoi_king(32, "G"), "WH-150-L", "WS-400"),
      (Flat { block_id: "hoi_yuet", floor: 17, name: "01" }, "WH-120-L", "WS-300"),
      (Flat { block_id: "hoi_yuet", floor: 18, name: "01" }, "WH-150-R", "WS-400"),
    ] {
      expect item_in(manager, flat, "kitchen_window")?.number == handle
      expect item_in(manager, flat, "kitchen_stay")?.number == stay
    }

    expect item_in(manager, hoi_king(20, "B"), "living_window")?.number == "WH-120-L"
    expect item_in(manager, hoi_king(20, "B"), "laundry_rack") is none
  })
}

test "there's no record for a skipped floor, or for a flat that isn't in the block" with scenarios {
  in_estate(() => {
    flat = each(hoi_king(14, "A"), hoi_king(0, "A"), hoi_king(33, "A"), hoi_king(3, "Z"))
    expect signed_in("admin").send(Server.flats.record(flat)) fails e
      and e.message == "The estate has no such flat."
  })
}

test "the office finds a flat by its address, or in the drawing of its block"
    with scenarios, test_tabs {
  in_estate(() => {
    tab = signed_in("admin").open_tab("/blocks")
    tab.type("Block", "Hoi Yuet House")
    tab.type("Floor", "G/F")
    tab.type("Flat", "04")
    tab.click("Look up")
    expect tab.texts(css("h1")) == ["Flat 04, G/F, Hoi Yuet House"]
    expect tab.texts(css("hgroup p")) == ["A mirror image of Two-bedroom, low (floors 0–17)"]
    expect tab.texts(css("tbody code"))[..4] == ["DH-135-R", "GL-60-L", "WH-120-L", "WS-300"]
    tab.click("Two-bedroom, low")
    expect tab.texts(css("tbody code"))[4..8] == ["WH-120-R", "WH-120-L", "WS-300", "WS-300"]

    tab.visit("/blocks/hoi_king")
    expect tab.count(css(".tower a")) == 232 and tab.count(css(".tower .mirrored")) == 116
    expect tab.texts(css(".storey:first-child .mirrored")) == ["B", "D", "F", "H"]
    expect tab.attribute("21/F D", "title") == "Three-bedroom, high, mirrored"
    tab.click("20/F C")
    expect tab.texts(css("hgroup p")) == ["Built as drawn in Three-bedroom, low (floors 1–20)"]
  })
}
