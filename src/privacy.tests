// Each of these plays a scene twice, changing only a secret, and fails if any route then sends an
// outsider something different.
import calls { Edit, Seen }
import server/scenarios { TestClient, anonymous }
import server/two_worlds
import ../share/building { Flat, Run }
import ../share/catalogue { Item, Listing, Name }
import ./account { joined, signed_in }
import ./blocks { ListedRun }
import ./counter
import ./flats { hoi_king }
import ./homes
import ./main { play }
import ./orders { Ticket, quote_for }
import ./people { invited }
import ./residents { living_at, move_in }
import ./sample { in_estate }

test "only staff can tell what a member's email address is" with scenarios {
  set_time_limit(5m)
  two_worlds.run(play, worlds => {
    (admin, (bo, _)) = (signed_in("admin"), invited("bo"))
    _ = worlds.secretly_either(
      owner: admin,
      outsiders: [bo, anonymous()],
      () => admin.post_call(Server.people.invite("Ann", "ann@example.com", :resident)),
      () => admin.post_call(Server.people.invite("Ann", "amy@example.com", :resident)),
    )

    for outsider in [bo, anonymous()] { pry(outsider, hoi_king(12, "B"), made_up_ticket) }
  })
}

test "a neighbour can't tell what a resident has ordered" with scenarios {
  set_time_limit(5m)
  two_worlds.run(in_estate, worlds => {
    (ann, bo) = (living_at("ann", hoi_king(12, "B")), outsider_at(hoi_king(12, "A")))
    _ = worlds.secretly_either(
      owner: ann,
      outsiders: [bo],
      () => ann.post_call(Server.orders.place(Seen.of(quote_for(ann, "gate_lock")), 1)),
      () => ann.post_call(Server.orders.place(Seen.of(quote_for(ann, "kitchen_tap")), 2)),
    )

    // Bo guesses at the whole order, and is right in one world.
    tap = quote_for(bo, "kitchen_tap").item
    pry(bo, hoi_king(12, "B"), Ticket { number: 1001, item: tap, stage: :placed, correction: none })
  })
}

test "a neighbour can't tell where someone lives" with scenarios {
  set_time_limit(5m)
  two_worlds.run(in_estate, worlds => {
    (ann, bo) = (joined("ann"), outsider_at(hoi_king(12, "A")))
    _ = worlds.secretly_either(
      owner: ann,
      outsiders: [bo],
      () => ann.post_call(Server.homes.ask(hoi_king(12, "A"))),
      () => ann.post_call(Server.homes.ask(hoi_king(30, "C"))),
    )

    pry(bo, hoi_king(30, "C"), made_up_ticket)
  })
}

// Bo is invited, so that two_worlds sees a call that sets a password, and can try that one too.
fn outsider_at(flat: Flat) -> TestClient {
  (bo, _) = invited("bo")
  move_in(bo, "bo", flat)
  bo
}

const made_up_ticket = Ticket {
  number: 1001,
  item: Item {
    number: "X",
    kind: :tap,
    hand: :either,
    listing: Listing { name: Name { english: "Tap" }, size: "", price: 1 },
  },
  stage: :placed,
  correction: none,
}

// Makes the calls whose arguments two_worlds can't make up, aimed at one flat and one order.
fn pry(outsider: TestClient, flat: Flat, guess: Ticket) {
  run = Run {
    lowest: 1,
    highest: 20,
    layout_id: "small_low",
    as_drawn: ["A", "E"],
    mirrored: ["B", "F"],
  }

  listed = Seen.of(ListedRun { id: "small_low", run })
  _ = outsider.post_call(Server.flats.record(flat))
  _ = outsider.post_call(Server.blocks.update_run(flat.block_id, "small_low", Edit.of(run, run)))
  _ = outsider.post_call(Server.blocks.remove_run(flat.block_id, listed))
  _ = outsider.post_call(Server.sample.load())

  seen = Seen.of(guess)
  _ = outsider.post_call(Server.counter.set_aside(seen))
  _ = outsider.post_call(Server.counter.hand_over(seen))
  _ = outsider.post_call(Server.counter.cancel(seen, "Prying"))
  _ = outsider.post_call(Server.orders.switch_part(seen))
  _ = outsider.post_call(Server.orders.keep_part(seen))
  _ = outsider.post_call(Server.orders.cancel(seen))
}
