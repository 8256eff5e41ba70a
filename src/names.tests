import server/scenarios
import ../share/building { Outline }
import ../share/catalogue { Name }
import ./account { signed_in }
import ./blocks
import ./fittings
import ./sample { in_estate }

test "a second fitting or block can't take a Chinese name that's in use" with scenarios {
  in_estate(() => {
    manager = signed_in("admin")
    handle = Name { english: "Top window handle", chinese: "窗拉手" }
    expect manager.send(Server.fittings.add(handle, :kitchen, :window_handle)) fails e
      and e.message == "That room already has a fitting with this name."
    name = Name { english: "Hoi Keng House", chinese: "海景樓" }
    expect manager.send(Server.blocks.add(Outline { name, highest: 9, flats: ["A"] })) fails e
      and e.message == "Another block already has this name."
  })
}
