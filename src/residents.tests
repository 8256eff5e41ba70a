import test_tabs { BrowserTab, css, open_tab }
import server/scenarios { becomes_true, wait }
import ../share/building { Outline }
import ../share/catalogue { Name }
import ./account { join_by_form, joined, signed_in }
import ./blocks
import ./people { invited }
import ./helpers/estate { delete_block, hoi_king }
import ./helpers/moving { living_at, move_in, move_out, tenancy_of }
import ./helpers/ordering { order_for }
import ./helpers/scenes { in_estate }

test "a newcomer names their flat, and a clerk confirms it and later moves them out"
    with scenarios, test_tabs {
  in_estate(() => {
    ann = open_tab("/")
    join_by_form(ann, "ann")
    ann.type("Floor", "12/F")
    ann.type("Flat", "B")
    ann.click("This is my flat")
    expect ann.has_text(css(".alert"), "checking that you live at Flat B, 12/F, Hoi King House")

    clerk = invited("kit", :clerk).0.open_tab("/residents")
    expect clerk.texts(css(".list strong")) == ["ann · Flat B, 12/F, Hoi King House"]
    expect clerk.texts(css("nav .badge")) == ["1"]
    clerk.click("Confirm ann")
    expect clerk.texts(css("tbody td"))[..3]
      == ["ann", "Flat B, 12/F, Hoi King House", "ann@example.com"]
    expect clerk.count(css("nav .badge")) == 0
    expect becomes_true(15s, () => ann.texts(css("h1")) == ["Flat B, 12/F, Hoi King House"])

    clerk.click("Move out ann")
    clerk.click("Yes, move out")
    expect becomes_true(15s, () => ann.has_text(css("main"), "doesn't have you down as living at"))
  })
}

test "a clerk confirms only the flat that they checked, and nobody confirms their own"
    with scenarios {
  in_estate(() => {
    (ann, manager) = (joined("ann"), signed_in("admin"))
    expect ann.send(Server.homes.ask(hoi_king(14, "B"))) fails e and e.kind is :not_found
    ann.send(Server.homes.ask(hoi_king(12, "B")))
    confirming = Server.residents.confirm(tenancy_of(manager, "ann"))
    expect ann.send(confirming) fails e and e.kind is :forbidden
    ann.send(Server.homes.ask(hoi_king(30, "C")))
    expect manager.send(confirming) fails e and e.code == "changed_elsewhere"
  })
}

test "a confirmed resident can't move by themselves, and their flat can't be removed"
    with scenarios {
  in_estate(() => {
    ann = living_at("ann", hoi_king(12, "B"))
    expect ann.send(Server.homes.ask(hoi_king(30, "C"))) fails e
      and e.message.contains("tell the office")
    expect delete_block(signed_in("admin"), "hoi_king") fails e
      and e.message == "That would remove flat B on floor 12, which has a resident."
  })
}

// What's shown beside a newcomer of those who already live in their flat.
fn beside(tab: BrowserTab, newcomer: Str) -> List<Text> {
  tab.texts(css("[aria-label='Already in the flat that {newcomer} named'] li > span"))
}

test "a clerk sees who is already in a newcomer's flat, and confirming moves nobody out"
    with scenarios, test_tabs {
  in_estate(() => {
    ann = living_at("ann", hoi_king(12, "B"))
    wait(48h)
    (bo, cy) = (joined("bo"), joined("cy"))
    bo.send(Server.homes.ask(hoi_king(12, "B")))
    cy.send(Server.homes.ask(hoi_king(2, "B")))
    tab = invited("kit", :clerk).0.open_tab("/residents")
    expect beside(tab, "bo") == ["ann, confirmed here since Mar 1, 2027"]
    expect beside(tab, "cy").is_empty()

    newcomers_tabs = [bo.open_tab("/"), cy.open_tab("/")]
    expect newcomers_tabs.all(it => not it.screen().contains("ann"))
    tab.click("Confirm bo")
    expect [order_for(ann, "gate_lock"), order_for(bo, "gate_lock")] == [1001, 1002]
    wait(15s)
    expect newcomers_tabs.all(it => not it.screen().contains("ann"))
  })
}

test "beside each newcomer are just those confirmed in that flat, and each can be moved out"
    with scenarios, test_tabs {
  in_estate(() => {
    manager = signed_in("admin")
    twin = Outline { name: Name { english: "Twin" }, highest: 12, flats: ["B"] }
    flat = hoi_king(12, "B")
    flats = [
      flat,
      Flat { ..flat, floor: 2 },
      Flat { ..flat, name: "A" },
      Flat { ..flat, block_id: manager.send(Server.blocks.add(twin)) },
    ]

    for i, home in flats {
      for name in ["first{i}", "second{i}", "gone{i}"] { move_in(invited(name).0, name, home) }
      move_out(manager, "gone{i}")
      for name in ["new{i}", "rival{i}"] { invited(name).0.send(Server.homes.ask(home)) }
    }

    tab = manager.open_tab("/residents")
    for i in 0..flats.size {
      expect names_beside(tab, "new{i}") == ["first{i}", "second{i}"]
      tab.click("Move out first{i} from the flat that new{i} named")
      tab.click("Yes, move out")
      tab.click("Confirm new{i}")
      expect names_beside(tab, "rival{i}") == ["second{i}", "new{i}"]
    }
  })
}

fn names_beside(tab: BrowserTab, newcomer: Str) -> List<Text> {
  beside(tab, newcomer).map(shown => Text(shown.cut(',').0))
}
