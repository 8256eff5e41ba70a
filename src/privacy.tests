// Each of these plays a scene twice, changing only a secret, and fails if any route then sends an
// outsider something different.
import calls { Edit, Seen }
import server/scenarios { TestClient, anonymous }
import server/two_worlds
import ../share/building { Flat, Outline, Run }
import ../share/catalogue { Item, Listing, Name }
import ../share/order_status { Correction }
import ./account { joined, signed_in }
import ./blocks { ListedBlock, ListedRun }
import ./counter
import ./flats
import ./homes
import ./leftovers
import ./main { play }
import ./orders { Quote, Ticket }
import ./people { invited }
import ./returns { Slip, Tally }
import ./sample
import ./helpers/estate { hoi_king, item_in, renovate, renovating }
import ./helpers/moving { living_at, move_in, move_out }
import ./helpers/ordering { collect, order_for, quote_for, ticket_of }
import ./helpers/returning { one_not_needed, taking }
import ./helpers/scenes { in_estate }

test "only staff can tell what a member's email address is" with scenarios {
  set_time_limit(5m)
  two_worlds.run(play, worlds => {
    (admin, (bo, _)) = (signed_in("admin"), invited("bo"))
    _ = worlds.secretly_either(
      owner: admin,
      outsiders: [bo, anonymous()],
      () => admin.post_call(Server.people.invite("Ann", "ann@example.com", :resident)),
      () => admin.post_call(Server.people.invite("Ann", "amy@example.com", :resident)),
    )

    for outsider in [bo, anonymous()] { pry(outsider, hoi_king(12, "B"), made_up_ticket) }
  })
}

test "a neighbour can't tell what a resident has ordered" with scenarios {
  set_time_limit(5m)
  two_worlds.run(in_estate, worlds => {
    (ann, bo) = (living_at("ann", hoi_king(12, "B")), outsider_at(hoi_king(12, "A")))
    _ = worlds.secretly_either(
      owner: ann,
      outsiders: [bo],
      () => ann.post_call(Server.orders.place(Seen.of(quote_for(ann, "gate_lock")), 1)),
      () => ann.post_call(Server.orders.place(Seen.of(quote_for(ann, "kitchen_tap")), 2)),
    )

    // Bo guesses at the whole order, and is right in one world.
    tap = quote_for(bo, "kitchen_tap").item
    pry(bo, hoi_king(12, "B"), Ticket { number: 1001, item: tap, stage: :placed, correction: none })
  })
}

test "a neighbour can't tell where someone lives" with scenarios {
  set_time_limit(5m)
  two_worlds.run(in_estate, worlds => {
    (ann, bo) = (joined("ann"), outsider_at(hoi_king(12, "A")))
    _ = worlds.secretly_either(
      owner: ann,
      outsiders: [bo],
      () => ann.post_call(Server.homes.ask(hoi_king(12, "A"))),
      () => ann.post_call(Server.homes.ask(hoi_king(30, "C"))),
    )

    pry(bo, hoi_king(30, "C"), made_up_ticket)
  })
}

test "a resident can't tell what the clerks have noted about their flat, or who noted it"
    with scenarios {
  set_time_limit(5m)
  two_worlds.run(in_estate, worlds => {
    (flat, manager, (kit, _)) = (hoi_king(12, "B"), signed_in("admin"), invited("kit", :clerk))
    bo = outsider_at(flat)
    number = order_for(bo, "kitchen_window")
    illegal = renovating(flat, "kitchen_window", new_handle.number, note: "Fitted without a permit")
    leaking = renovating(flat, "kitchen_window", new_handle.number, note: "Leak")
    _ = worlds.secretly_either(
      owner: manager,
      outsiders: [bo],
      () => manager.post_call(illegal),
      () => kit.post_call(leaking),
    )

    _ = manager.send(Server.flats.record(flat))
    pry(bo, flat, ticket_of(bo, number).value)
  })
}

test "a resident can't tell what a clerk has noted about their return" with scenarios {
  set_time_limit(5m)
  two_worlds.run(in_estate, worlds => {
    (flat, manager) = (hoi_king(12, "B"), signed_in("admin"))
    bo = outsider_at(flat)
    collect(manager, order_for(bo, "kitchen_window"))

    // This gives Bo a correction to decide about, so that every route has something to work on.
    corrected = order_for(bo, "kitchen_window")
    renovate(manager, flat, "kitchen_window", "WH-150-L")
    noted = taking(manager, 1001, Slip { ..one_not_needed, note: "Rude" })
    plain = taking(manager, 1001, one_not_needed)
    _ = worlds.secretly_either(
      owner: manager,
      outsiders: [bo],
      () => manager.post_call(noted),
      () => manager.post_call(plain),
    )

    _ = bo.send(Server.orders.returns(1001))
    pry(bo, flat, ticket_of(bo, corrected).value)
  })
}

test "a neighbour can't tell that another flat has an exception" with scenarios {
  set_time_limit(5m)
  two_worlds.run(in_estate, worlds => {
    (flat, manager, cy) = (hoi_king(12, "B"), signed_in("admin"), joined("cy"))
    bo = outsider_at(hoi_king(13, "B"))
    number = order_for(bo, "kitchen_window")

    // Bo has a correction of his own to decide about, and Cy only claims to live in the flat.
    renovate(manager, hoi_king(13, "B"), "kitchen_window", "WH-120-L")
    cy.send(Server.homes.ask(flat))
    secret = renovating(flat, "kitchen_window", new_handle.number)
    _ = worlds.secretly(owner: manager, outsiders: [bo, cy], () => manager.post_call(secret))
    _ = manager.send(Server.flats.record(flat))
    guess = ticket_of(bo, number).value
    for outsider in [bo, cy] { pry_at_window(outsider, flat, guess) }
  })
}

test "someone who has moved out can't tell what is done to the flat afterward" with scenarios {
  set_time_limit(5m)
  renovate_after_bo(:leaves)
}

test "nor can they tell by claiming to live there again" with scenarios {
  set_time_limit(5m)
  renovate_after_bo(:asks_again)
}

test "nor can they tell once they're confirmed in another flat" with scenarios {
  set_time_limit(5m)
  renovate_after_bo(:moves_upstairs)
}

type Leaving = leaves | asks_again | moves_upstairs

fn renovate_after_bo(leaving: Leaving) {
  two_worlds.run(in_estate, worlds => {
    (flat, manager) = (hoi_king(12, "B"), signed_in("admin"))
    bo = outsider_at(flat)
    placed = ticket_of(bo, order_for(bo, "kitchen_window")).value
    move_out(manager, "bo")
    if leaving == :asks_again { bo.send(Server.homes.ask(flat)) }
    if leaving == :moves_upstairs { move_in(bo, "bo", hoi_king(13, "B")) }

    secret = renovating(flat, "kitchen_window", new_handle.number)
    _ = worlds.secretly(owner: manager, outsiders: [bo], () => manager.post_call(secret))
    _ = manager.send(Server.flats.record(flat))
    pry_at_window(bo, flat, placed)
  })
}

const new_handle = Item {
  number: "WH-150-L",
  kind: :window_handle,
  hand: :left,
  listing: Listing {
    name: Name { english: "Aluminium window handle", chinese: "鋁窗拉手" },
    size: "150 mm",
    price: 76,
  },
}

// Guesses that the flat's kitchen window has the new handle, and then that it hasn't.
fn pry_at_window(outsider: TestClient, flat: Flat, placed: Ticket) {
  quote = Quote { flat, fitting_id: "kitchen_window", item: new_handle }
  _ = outsider.post_call(Server.orders.place(Seen.of(quote), 1))
  pry(outsider, flat, Ticket {
    ..placed,
    correction: Correction { item: new_handle, is_declined: false },
  })

  pry(outsider, flat, placed)
}

test "the outsiders' guess at the new handle is right" with scenarios {
  in_estate(() => {
    manager = signed_in("admin")
    renovate(manager, hoi_king(12, "B"), "kitchen_window", new_handle.number)
    expect item_in(manager, hoi_king(12, "B"), "kitchen_window") == new_handle
  })
}

// Bo is invited, so that two_worlds sees a call that sets a password, and can try that one too.
fn outsider_at(flat: Flat) -> TestClient {
  (bo, _) = invited("bo")
  move_in(bo, "bo", flat)
  bo
}

const made_up_ticket = Ticket {
  number: 1001,
  item: Item {
    number: "X",
    kind: :tap,
    hand: :either,
    listing: Listing { name: Name { english: "Tap" }, size: "", price: 1 },
  },
  stage: :placed,
  correction: none,
}

// Makes the calls whose arguments two_worlds can't make up, aimed at one flat and one order.
fn pry(outsider: TestClient, flat: Flat, guess: Ticket) {
  run = Run {
    lowest: 1,
    highest: 20,
    layout_id: "small_low",
    as_drawn: ["A", "E"],
    mirrored: ["B", "F"],
  }

  listed = Seen.of(ListedRun { id: "small_low", run })
  _ = outsider.post_call(Server.flats.record(flat))
  _ = outsider.post_call(Server.blocks.update_run(flat.block_id, "small_low", Edit.of(run, run)))
  _ = outsider.post_call(Server.blocks.remove_run(flat.block_id, listed))
  outline = Outline { name: Name { english: "Hoi King House" }, highest: 32, flats: ["B"] }
  block = Seen.of(ListedBlock { id: flat.block_id, outline, runs: [listed.value] })
  _ = outsider.post_call(Server.blocks.delete(flat.block_id, block))
  _ = outsider.post_call(Server.sample.load())

  seen = Seen.of(guess)
  _ = outsider.post_call(Server.counter.set_aside(seen))
  _ = outsider.post_call(Server.counter.hand_over(seen))
  _ = outsider.post_call(Server.counter.cancel(seen, "Prying"))
  _ = outsider.post_call(Server.leftovers.put_back(guess.number, 2))
  _ = outsider.post_call(Server.leftovers.write_off(guess.number, 2))
  tally = Seen.of(Tally { order_number: guess.number, taken_back: 0 })
  _ = outsider.post_call(Server.orders.returns(guess.number))
  _ = outsider.post_call(Server.returns.records(guess.number))
  exchange = Slip { quantity: 1, reason: :faulty, is_exchange: true }
  offered: Seen<Item?> = Seen.of(some(new_handle))
  _ = outsider.post_call(Server.returns.take_back(tally, Seen.of(none), offered, exchange))
  _ = outsider.post_call(Server.orders.switch_part(seen))
  _ = outsider.post_call(Server.orders.keep_part(seen))
  _ = outsider.post_call(Server.orders.cancel(seen))
}
