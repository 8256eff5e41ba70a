import calls { Edit, Seen }
import test_tabs
import server/access_test { Customer }
import server/scenarios { TestClient }
import ../share/building { Flat, Outline, Run }
import ../share/catalogue { Kind, Name }
import ./account { joined, signed_in }
import ./blocks
import ./counter
import ./fittings
import ./flats { Renovation }
import ./layouts
import ./leftovers
import ./people { invited }
import ./helpers/estate { hoi_king, renovate, resize }
import ./helpers/moving { move_in }
import ./helpers/ordering {
  cancel_by_office, cancel_own, collect, hand_over, order_for, quote_for, set_aside, switch_part,
}
import ./helpers/returning { one_not_needed, take_in }
import ./helpers/scenes { in_estate }
import ./helpers/stock { lines_to_put_back }

// This fails if a user can see or change what's another's, or use what's only for staff. It finds
// each export by itself.
test "each route keeps users apart" with scenarios {
  set_time_limit(5m)
  access_test.run(in_estate, set_up_users, [
    :shared("/_calls/account/join"),
    :shared("/_calls/reset/*"),
    :shared("/_calls/homes/blocks"),
  ])
}

// The test above shows that the server refuses these too.
test "a clerk is offered none of a manager's buttons" with scenarios, test_tabs {
  in_estate(() => {
    (manager, clerk) = (signed_in("admin").open_tab("/"), invited("kit", :clerk).0.open_tab("/"))
    for (address, button) in [
      ("/parts", "Add a part"),
      ("/fittings", "Add a fitting"),
      ("/layouts", "Add a layout"),
      ("/layouts/small_low", "Change Kitchen: Sink tap"),
      ("/blocks", "Add a block"),
      ("/blocks/hoi_yuet", "Add a run"),
    ] {
      manager.visit(address)
      clerk.visit(address)
      expect manager.is_visible(button) and not clerk.is_visible(button)
    }
  })
}

const only_for_staff: List<Text> = [
  "people", "parts", "fittings", "layouts", "blocks", "sample", "flats", "residents", "counter",
  "leftovers", "returns", "cash_box",
]

// List what a lower role may use after `except`, so that a route that's added later is refused too.
const only_for_managers = """
  /_calls/people/* /_calls/parts/* /_calls/fittings/* /_calls/layouts/* /_calls/blocks/*
  /_calls/sample/load
  except /_calls/people/list /_calls/people/invite /_calls/people/withdraw
  /_calls/people/set_disabled /_calls/parts/list /_calls/parts/count /_calls/fittings/list
  /_calls/layouts/list /_calls/layouts/sheet /_calls/blocks/list /_calls/blocks/one
  """

// This is called for each of two users, on one server. If the test can't make an export work, it
// prints a line to add here, and a release waits for that.
fn set_up_users(name: Str) -> Customer {
  (user, signed_out, admin) = (joined(name), joined("old-{name}"), signed_in("admin"))
  expect signed_out.post("/_calls/sign_out", "").status() == 204
  ((clerk, _), (leaver, leaver_id)) =
    (invited("clerk-{name}", :clerk), invited("left-{name}", :clerk))

  // The steps from here on only work once, so everyone who is to try them has to have joined.
  move_in(user, name, hoi_king(12, if name == access_test.names[0] { "A" } else { "B" }))
  use_counter(user, admin, clerk)
  edit_records(admin, name)
  Customer {
    people: [user],
    staff: [copy admin, copy clerk],  // They may see every user's data.
    staff_only: only_for_staff.map(file => "/_calls/{file}/*"),
    refused: [(signed_out, "/_calls/account/me"), (clerk, only_for_managers)],
    leavers: [(leaver, admin.new_call(Server.people.set_disabled(leaver_id, true)))],
  }
}

// These calls have arguments that the test can't make up.
fn edit_records(manager: TestClient, name: Str) {
  outline = Outline { name: Name { english: name }, highest: 9, flats: ["A"] }
  id = manager.send(Server.blocks.add(outline))
  for floor in 1..=2 {
    run = Run { lowest: floor, highest: floor, layout_id: "small_low", as_drawn: ["A"] }
    manager.send(Server.blocks.add_run(id, run))
  }

  runs = manager.send(Server.blocks.one(id)).runs
  _ = manager.send(Server.blocks.update_run(id, runs[0].id, Edit.of(runs[0].run, runs[0].run)))
  manager.send(Server.blocks.remove_run(id, Seen.of(runs[1])))
  for kind in Kind.all {
    _ = manager.send(Server.fittings.add(Name { english: "{name} {kind.name}" }, :balcony, kind))
  }

  _ = manager.send(Server.layouts.add(name, "small_low"))
  same_tap: Edit<Text?> = Edit.of(some("TP-220"), some("TP-220"))
  _ = manager.send(Server.layouts.set_part("small_low", "kitchen_tap", same_tap))

  flat = Flat { block_id: id, floor: 2, name: "A" }
  for fitting_id in ["kitchen_window", "main_window"] {
    renovate(manager, flat, fitting_id, "WH-150-L")
  }

  seen = Seen.of(Renovation { number: "WH-150-L", note: "Renovated" })
  manager.send(Server.flats.remove_exception(flat, "main_window", seen))
  _ = manager.send(Server.flats.record(flat))
}

fn use_counter(resident: TestClient, clerk: TestClient, namesake: TestClient) {
  // The test reads the resident's first order, and looks for their name, which `namesake` shares.
  returned = order_for(resident, "flush_lever", 2)
  collect(clerk, returned)
  take_in(namesake, returned, one_not_needed)

  _ = order_for(resident, "kitchen_tap")
  cancel_own(resident, order_for(resident, "gate_lock"))
  cancel_by_office(clerk, order_for(resident, "gate_lock"))
  _ = clerk.send(Server.counter.place(Seen.of(quote_for(resident, "gate_lock")), "Mrs Ho", 1))
  filled = [order_for(resident, "cabinet_hinge"), order_for(resident, "kitchen_stay")]
  for number in filled { set_aside(clerk, number) }
  hand_over(clerk, filled[0])

  for _ in 0..2 {
    number = order_for(resident, "cabinet_hinge")
    set_aside(clerk, number)
    cancel_own(resident, number)
  }

  line = copy lines_to_put_back(clerk)[0]
  clerk.send(Server.leftovers.put_back(line.order_number, line.place))

  // These two lines are of a size that's no longer sold.
  resize(clerk, "shower", "110 mm")
  for _ in 0..2 {
    number = order_for(resident, "shower_head")
    set_aside(clerk, number)
    cancel_own(resident, number)
  }

  resize(clerk, "shower", "100 mm")
  outdated = lines_to_put_back(clerk).last() else panic("there are two")
  clerk.send(Server.leftovers.write_off(outdated.order_number, outdated.place))

  flat = quote_for(resident, "main_window").flat
  corrected = [order_for(resident, "main_window"), order_for(resident, "main_window")]
  renovate(clerk, flat, "main_window", "WH-150-L")
  switch_part(resident, corrected[0])
}
