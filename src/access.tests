import calls { Edit, Seen }
import test_tabs
import server/access_test { Customer }
import server/scenarios { TestClient, anonymous }
import server/two_worlds
import ../share/building { Flat, Outline, Run }
import ../share/catalogue { Name }
import ./account { joined, signed_in }
import ./blocks
import ./counter
import ./flats { Renovation, hoi_king, renovate }
import ./homes
import ./layouts
import ./main { play }
import ./orders { Ticket, order_for, quote_for, ticket_of }
import ./people { invited }
import ./residents { living_at }
import ./sample { in_estate }

// This fails if a user can see or change what's another's, or use what's only for staff. It finds
// each export by itself.
test "each route keeps users apart" with scenarios {
  set_time_limit(5m)
  access_test.run(in_estate, set_up_users, [
    :shared("/_calls/account/join"),
    :shared("/_calls/reset/*"),
    :shared("/_calls/homes/blocks"),
  ])
}

// The test above lets a `:shared` route send anything. This one plays a scene twice, changing only
// a secret, and fails if any route then sends an outsider something different.
test "only staff can tell what a member's email address is" with scenarios {
  set_time_limit(5m)
  two_worlds.run(play, worlds => {
    (admin, (bo, _)) = (signed_in("admin"), invited("bo"))
    _ = worlds.secretly_either(
      owner: admin,
      outsiders: [bo, anonymous()],
      () => admin.post_call(Server.people.invite("Ann", "ann@example.com", :resident)),
      () => admin.post_call(Server.people.invite("Ann", "amy@example.com", :resident)),
    )
  })
}

test "a neighbour can't tell what a resident has ordered" with scenarios {
  set_time_limit(5m)
  two_worlds.run(in_estate, worlds => {
    (ann, bo) = (living_at("ann", hoi_king(12, "B")), living_at("bo", hoi_king(12, "A")))
    _ = worlds.secretly_either(
      owner: ann,
      outsiders: [bo],
      () => ann.post_call(Server.orders.place(Seen.of(quote_for(ann, "gate_lock")), 1)),
      () => ann.post_call(Server.orders.place(Seen.of(quote_for(ann, "kitchen_tap")), 2)),
    )

    // Bo guesses at the whole order, and is right in one world.
    tap = quote_for(bo, "kitchen_tap").item
    guess = Seen.of(Ticket { number: 1001, item: tap, stage: :placed, correction: none })
    _ = bo.post_call(Server.orders.cancel(guess))
    _ = bo.post_call(Server.orders.switch_part(guess))
    _ = bo.post_call(Server.orders.keep_part(guess))
  })
}

test "a neighbour can't tell where someone lives" with scenarios {
  set_time_limit(5m)
  two_worlds.run(in_estate, worlds => {
    (ann, bo) = (joined("ann"), living_at("bo", hoi_king(12, "A")))
    _ = worlds.secretly_either(
      owner: ann,
      outsiders: [bo],
      () => ann.post_call(Server.homes.ask(hoi_king(12, "A"))),
      () => ann.post_call(Server.homes.ask(hoi_king(30, "C"))),
    )
  })
}

// The first test shows that the server refuses these too.
test "a clerk is offered none of a manager's buttons" with scenarios, test_tabs {
  in_estate(() => {
    (manager, clerk) = (signed_in("admin").open_tab("/"), invited("kit", :clerk).0.open_tab("/"))
    for (address, button) in [
      ("/parts", "Add a part"),
      ("/fittings", "Add a fitting"),
      ("/layouts", "Add a layout"),
      ("/layouts/small_low", "Change Kitchen: Sink tap"),
      ("/blocks", "Add a block"),
      ("/blocks/hoi_yuet", "Add a run"),
    ] {
      manager.visit(address)
      clerk.visit(address)
      expect manager.is_visible(button) and not clerk.is_visible(button)
    }
  })
}

const only_for_staff: List<Text> = [
  "people", "parts", "fittings", "layouts", "blocks", "sample", "flats", "residents", "counter",
]

// List what a lower role may use after `except`, so that a route that's added later is refused too.
const only_for_managers = """
  /_calls/people/* /_calls/parts/* /_calls/fittings/* /_calls/layouts/* /_calls/blocks/*
  /_calls/sample/load
  except /_calls/people/list /_calls/people/invite /_calls/people/withdraw
  /_calls/people/set_disabled /_calls/parts/list /_calls/parts/count /_calls/fittings/list
  /_calls/layouts/list /_calls/layouts/sheet /_calls/blocks/list /_calls/blocks/one
  """

// This is called for each of two users, on one server. If the test can't make an export work, it
// prints a line to add here, and a release waits for that.
fn set_up_users(name: Str) -> Customer {
  user = living_at(name, hoi_king(12, if name == access_test.names[0] { "A" } else { "B" }))
  (signed_out, admin) = (joined("old-{name}"), signed_in("admin"))
  expect signed_out.post("/_calls/sign_out", "").status() == 204
  ((clerk, _), (leaver, leaver_id)) =
    (invited("clerk-{name}", :clerk), invited("left-{name}", :clerk))
  use_counter(user, admin)
  edit_records(admin, name)
  Customer {
    people: [user],
    staff: [copy admin, copy clerk],  // They may see every user's data.
    staff_only: only_for_staff.map(file => "/_calls/{file}/*"),
    refused: [(signed_out, "/_calls/account/me"), (clerk, only_for_managers)],
    leavers: [(leaver, admin.new_call(Server.people.set_disabled(leaver_id, true)))],
  }
}

// These calls have arguments that the test can't make up.
fn edit_records(manager: TestClient, name: Str) {
  outline = Outline { name: Name { english: name }, highest: 9, flats: ["A"] }
  id = manager.send(Server.blocks.add(outline))
  for floor in 1..=2 {
    run = Run { lowest: floor, highest: floor, layout_id: "small_low", as_drawn: ["A"] }
    manager.send(Server.blocks.add_run(id, run))
  }

  runs = manager.send(Server.blocks.one(id)).runs
  _ = manager.send(Server.blocks.update_run(id, runs[0].id, Edit.of(runs[0].run, runs[0].run)))
  manager.send(Server.blocks.remove_run(id, Seen.of(runs[1])))
  _ = manager.send(Server.layouts.add(name, "small_low"))
  same_tap: Edit<Text?> = Edit.of(some("TP-220"), some("TP-220"))
  _ = manager.send(Server.layouts.set_part("small_low", "kitchen_tap", same_tap))

  flat = Flat { block_id: id, floor: 2, name: "A" }
  for fitting_id in ["kitchen_window", "main_window"] {
    renovate(manager, flat, fitting_id, "WH-150-L")
  }

  seen = Seen.of(Renovation { number: "WH-150-L", note: "Renovated" })
  manager.send(Server.flats.remove_exception(flat, "main_window", seen))
  _ = manager.send(Server.flats.record(flat))
}

fn use_counter(resident: TestClient, clerk: TestClient) {
  _ = order_for(resident, "kitchen_tap")
  resident.send(Server.orders.cancel(ticket_of(resident, order_for(resident, "gate_lock"))))
  clerk.send(Server.counter.cancel(ticket_of(resident, order_for(resident, "gate_lock")), "Faulty"))
  _ = clerk.send(Server.counter.place(Seen.of(quote_for(resident, "gate_lock")), "Mrs Ho", 1))
  filled = [order_for(resident, "cabinet_hinge"), order_for(resident, "kitchen_stay")]
  for number in filled {
    clerk.send(Server.counter.set_aside(ticket_of(resident, number)))
  }

  clerk.send(Server.counter.hand_over(ticket_of(resident, filled[0])))

  flat = quote_for(resident, "main_window").flat
  corrected = [order_for(resident, "main_window"), order_for(resident, "main_window")]
  renovate(clerk, flat, "main_window", "WH-150-L")
  resident.send(Server.orders.switch_part(ticket_of(resident, corrected[0])))
}
