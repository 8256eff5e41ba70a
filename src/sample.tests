import calls { Edit, Seen }
import test_tabs { css }
import server/scenarios
import ./account { signed_in }
import ./blocks
import ./fittings
import ./flats { Renovation }
import ./layouts
import ./main { play }
import ./parts
import ./helpers/estate { delete_block, delete_layout, delete_part, renovate }
import ./helpers/moving { living_at, move_out }
import ./helpers/ordering { hand_over, order_for, set_aside, ticket_of }
import ./helpers/scenes { in_estate }

test "a manager loads the sample, but never over other records" with scenarios, test_tabs {
  play(() => {
    manager = signed_in("admin")
    tab = manager.open_tab("/blocks")
    tab.click("Load a sample estate")
    expect tab.texts(css(".tile small")) == ["232 flats on 29 floors", "156 flats on 26 floors"]
    expect tab.count(css(".tile .warning")) == 0 and not tab.is_visible("Load a sample estate")
    expect manager.send(Server.sample.load()) fails e and e.message.contains("has no records")
  })
}

// The checks on saved rows look hardest at changes like these, and mustn't stop a fair one.
test "a block can be edited around its residents, and an estate that's unused can be deleted"
    with scenarios {
  in_estate(() => {
    flat = estate.hoi_king(12, "B")
    (ann, manager) = (living_at("ann", flat), signed_in("admin"))
    number = order_for(ann, "kitchen_tap")
    renovate(manager, flat, "kitchen_window", "WH-150-L")
    outline = manager.send(Server.blocks.one("hoi_king")).outline
    taller = Outline { ..outline, highest: 40, skipped: [13] }
    expect manager.send(Server.blocks.update("hoi_king", Edit.of(outline, taller))) == taller
    hollow = Edit.of(taller, Outline { ..taller, skipped: [12] })
    expect manager.send(Server.blocks.update("hoi_king", hollow)) fails e
      and e.message.contains("would remove flat B")

    set_aside(manager, number)
    hand_over(manager, number)
    move_out(manager, "ann")
    seen = Seen.of(Renovation { number: "WH-150-L", note: "Renovated" })
    manager.send(Server.flats.remove_exception(flat, "kitchen_window", seen))
    for block in manager.send(Server.blocks.list()) { delete_block(manager, block.id) }
    for layout in manager.send(Server.layouts.list()) { delete_layout(manager, layout.id) }

    for fitting in manager.send(Server.fittings.list()) {
      manager.send(Server.fittings.delete(fitting.id, Seen.of(fitting.name)))
    }

    for part in manager.send(Server.parts.list()) {
      for version in part.versions {
        _ = manager.send(Server.parts.count(version.number, Edit.of(version.on_shelf, 0)))
      }

      delete_part(manager, part.id)
    }

    expect manager.send(Server.sample.may_load())
    expect ticket_of(ann, number).value.item.number == "TP-220"
  })
}
