// old_data/ is what commit 4070b13 saved, on the sample estate:
// - The first manager invited Bo as a clerk. Mo, a second manager, invited Cy as a manager and Di
//   as a resident. None of those three has accepted.
// - Ann lives in Flat B, 12/F, Hoi King House, and has five orders, each for one part:
//   - 1001, for GL-60-L, was set aside and then cancelled.
//   - 1002, for WH-120-R, was set aside and then switched to WH-120-L.
//   - 1003 is for WH-120-L, which she kept when her flat's part became WH-150-L.
//   - 1004 is for WS-300 at 300 mm, whose size then became 350 mm.
//   - 1005, for TP-220, is ready.
import test_tabs { css }
import extra/data_table { Query }
import server/scenarios { checkpoint, wait }
import ../share/catalogue { Name }
import ./account { signed_in }
import ./counter
import ./main { play_on }
import ./orders
import ./people { id_of, invited, names_in_people }
import ./helpers/estate { relist, rename_block, resize }
import ./helpers/mailbox { mailed, subjects_to_ann }
import ./helpers/ordering { cancel_by_office, to_check }
import ./helpers/returning { faulty_exchange, money_on, one_not_needed, refunds_of, take_in }
import ./helpers/scenes { restart }
import ./helpers/stock { lines_to_put_back, on_shelf, tray_of }

const header: [u8] = embed "old_data/state.0"
const journal: [u8] = embed "old_data/state.1"
const journal_end: [u8] = embed "old_data/state.end"
const repeats: [u8] = embed "old_data/state.repeats"

fn on_old_data(scene: fn()) {
  files: [(Str, [u8])] = [
    ("data/state.0", header),
    ("data/state.1", journal),
    ("data/state.end", journal_end),
    ("data/state.repeats", repeats),
  ]

  play_on(files, () => {
    wait(48h)  // Until the old calls' idempotency keys expire, this scene's would clash with them.
    scene()
  })
}

test "an older invitation to the office is withdrawn when any manager is removed" with scenarios {
  on_old_data(() => {
    (first, (_, kit_id), (_, ng_id)) =
      (signed_in("admin"), invited("kit", :clerk), invited("ng", :manager))

    // None of these removes a manager, or tells us who sent an invitation.
    first.send(Server.people.set_disabled(kit_id, true))
    first.send(Server.people.set_role(ng_id, :manager))
    first.send(Server.people.set_role(id_of(first, "bo"), :manager))
    first.send(Server.people.set_role(id_of(first, "cy"), :clerk))
    expect names_in_people(first) == ["Estate manager", "ann", "bo", "cy", "di", "kit", "mo", "ng"]

    first.send(each(Server.people.set_disabled(ng_id, true), Server.people.set_role(ng_id, :clerk)))
    expect names_in_people(first) == ["Estate manager", "ann", "di", "kit", "mo", "ng"]
  })
}

test "an older cancellation or switch leaves no line, but an order that was ready can"
    with scenarios {
  on_old_data(() => {
    manager = signed_in("admin")
    expect lines_to_put_back(manager).is_empty()
    expect (on_shelf(manager, "GL-60-L"), on_shelf(manager, "WH-120-R")) == (1, 12)
    cancel_by_office(manager, 1005)
    expect lines_to_put_back(manager).map(it => it.item.number) == ["TP-220"]
  })
}

test "an older Keep stands until the size changes, and an older change of size is flagged"
    with scenarios, test_tabs {
  on_old_data(() => {
    manager = signed_in("admin")
    expect to_check(manager) == [1004]
    resize(manager, "long_handle", "160 mm")
    restart()
    expect to_check(manager) == [1003, 1004]
    resize(manager, "long_handle", "150 mm")
    expect to_check(manager) == [1004]

    last_steps = [1002, 1003].map(number => {
      copy manager.open_tab("/orders/{number}").texts(css(".history span")).last()
    })

    expect last_steps == ["Switched from WH-120-R to WH-120-L", "Kept the part that was ordered"]
  })
}

test "a correction from before the upgrade isn't mailed until it changes" with scenarios {
  since = checkpoint()
  on_old_data(() => {
    manager = signed_in("admin")
    relist(manager, "stay", listing => { listing.price = 70 })
    expect to_check(manager) == [1004] and mailed(since).is_empty()
    resize(manager, "stay", "400 mm")
    expect mailed(since) == ["1004: WS-300, 300 mm -> WS-300, 400 mm"]

    // Ann's older Keep answers the size that this part had at the upgrade.
    later = checkpoint()
    resize(manager, "long_handle", "160 mm")
    expect mailed(later).has("1003: WH-120-L, 120 mm -> WH-150-L, 160 mm")
    resize(manager, "long_handle", "150 mm")
    expect mailed(later).count(it => it.starts_with("1003")) == 1
  })
}

test "an older order is found by the address that it shows, even after its block is renamed"
    with scenarios {
  on_old_data(() => {
    rename_block("hoi_king", Name { english: "Tower 1" })
    query = Query { search: each("Flat B,12/F,Hoi King House", "12B Tower 1") }
    expect signed_in("admin").send(Server.counter.list(:everything, query)).total == 5
  })
}

// old_data/collected/ is what commit ec24c3e saved, just before there were returns. On 1 March, Ann
// collected order 1001, for 2 of CH-35, and Mrs Ho collected counter order 1002, for GL-60-L.
const collected_journal: [u8] = embed "old_data/collected/state.0"
const collected_header: [u8] = embed "old_data/collected/state.1"
const collected_repeats: [u8] = embed "old_data/collected/state.repeats"

test "an older collection counts on its day, and can be taken back and exchanged" with scenarios {
  files: [(Str, [u8])] = [
    ("data/state.0", collected_journal),
    ("data/state.1", collected_header),
    ("data/state.repeats", collected_repeats),
  ]

  play_on(files, () => {
    wait(48h)
    (ann, (kit, _)) = (signed_in("ann"), invited("kit", :clerk))
    take_in(kit, 1001, one_not_needed)
    take_in(kit, 1001, faulty_exchange)
    take_in(kit, 1002, faulty_exchange)
    restart()
    expect refunds_of(ann, 1001) == [18.50, 18.50] and tray_of(kit) == ["1 of CH-35"]
    expect ann.send(Server.orders.mine()).map(it => it.replaces) == [some(1001), none]
    expect kit.send(Server.orders.one(1004)).customer == "Mrs Ho"
    expect money_on(kit, "2027-03-01") == (322, 0, 322)
    expect money_on(kit, "2027-03-03") == (0, 322, -322)
  })
}

// old_data/waiting_mail/ is what commit 6828372 saved. Ann ordered the kitchen window handle
// (1001), the sink tap (1002) and the gate lock (1003). With the relay down, a clerk recorded
// WH-150-L for the window, set 1002 aside and cancelled 1003.
const waiting_mail = embed "old_data/waiting_mail/"

test "each kind of mail that an older release left waiting is sent once" with scenarios {
  (paths, since) = (waiting_mail.map(file => "data/{file.0}"), checkpoint())
  var files = List<(Str, [u8])>()
  for i, file in waiting_mail { files.push((paths[i], file.1)) }
  play_on(files, () => {
    wait(1h)
    restart()
    wait(1h)
    expect subjects_to_ann(since) == [
      "Order 1001 needs checking",
      "Order 1002 is ready to collect",
      "Order 1003 has been cancelled",
    ]
    expect mailed(since) == ["1001: WH-120-R, 120 mm -> WH-150-L, 150 mm"]
  })
}
