import server/scenarios { PeerResponse, TestClient, checkpoint, last_as_reply, set_peer, wait }
import ./account { signed_in }
import ./counter
import ./orders
import ./people { id_of }
import ./helpers/estate { anns_flat, hoi_king, plan_window, renovate }
import ./helpers/mailbox { subjects_to_ann }
import ./helpers/moving { living_at }
import ./helpers/ordering {
  cancel_by_office, collect, hand_over, order_for, quote_for, set_aside, ticket_of,
}
import ./helpers/scenes { after_ordering, in_estate, restart }

test "a resident is mailed when their order is ready, and if the office cancels it" with scenarios {
  in_estate(() => {
    (ann, manager) = (living_at("ann", hoi_king(12, "B")), signed_in("admin"))
    (number, since) = (order_for(ann, "kitchen_tap"), checkpoint())
    set_aside(manager, number)
    wait(1m)
    ready = last_as_reply(since.outgoing_calls("MAIL ann@example.com"))
    expect ready.contains("Order 1001 is ready")
      and ready.contains("https://app.example/orders/1001")

    cancel_by_office(manager, number)
    wait(1m)
    sent = since.outgoing_calls("MAIL ann@example.com")
    expect sent.size == 2 and last_as_reply(sent).contains("Order 1001 has been cancelled")
  })
}

test "a mail that an outage held up doesn't call a cancelled order ready" with scenarios {
  in_estate(() => {
    (ann, manager) = (living_at("ann", hoi_king(12, "B")), signed_in("admin"))
    (number, since) = (order_for(ann, "kitchen_tap"), checkpoint())
    set_peer("smtp", :down)
    set_aside(manager, number)
    wait(30m)
    cancel_by_office(manager, number)
    set_peer("smtp", :ok)
    wait(30m)
    sent = since.outgoing_calls("MAIL ann@example.com")
    expect sent.size == 1 and last_as_reply(sent).contains("Order 1001 has been cancelled")
  })
}

test "a disabled account is still sent both kinds of mail" with scenarios {
  after_ordering("kitchen_window", 1, (_, kit) => {
    since = checkpoint()
    kit.send(Server.people.set_disabled(id_of(kit, "ann"), true))
    renovate(kit, anns_flat, "kitchen_window", "WH-150-R")
    set_aside(kit, 1001)
    wait(1m)
    expect subjects_to_ann(since) == ["Order 1001 is ready to collect", "Order 1001 needs checking"]
  })
}

type Move = set_aside | hand_over | office_cancels | resident_cancels | switch_part

// Each move is made while the relay is down. The Bool says whether it then works for a while.
type Moves = List<(Move, Bool)> where it.size <= 5

// Returns false if order 1001 can't make that move.
fn make(ann: TestClient, manager: TestClient, move: Move) -> Bool {
  if move == :switch_part {
    // Ann's flat is as drawn, so her part is the layout's.
    was = quote_for(ann, "kitchen_window").item.number
    now: Text = if was == "WH-120-L" { "WH-150-L" } else { "WH-120-L" }
    plan_window(manager, was, now)
  }

  seen = ticket_of(ann, 1001)
  reply = match move {
    :set_aside => manager.post_call(Server.counter.set_aside(seen))
    :hand_over => manager.post_call(Server.counter.hand_over(seen))
    :office_cancels => manager.post_call(Server.counter.cancel(seen, "Faulty"))
    :resident_cancels => ann.post_call(Server.orders.cancel(seen))
    :switch_part => ann.post_call(Server.orders.switch_part(seen))
  }

  expect reply.status() < 500
  reply.status() < 300
}

test "each mail is true when it's sent, and news that's still true is never lost" (moves: Moves)
    with scenarios {
  set_time_limit(2m)
  in_estate(() => {
    (ann, manager) = (living_at("ann", hoi_king(12, "A")), signed_in("admin"))
    _ = order_for(ann, "kitchen_window")
    var is_owed_mail = false
    for (move, relay_returns) in [(Move.set_aside, false)] + moves {
      set_peer("smtp", :down)
      if make(ann, manager, move) { is_owed_mail = move is :set_aside | :office_cancels }
      if not relay_returns { continue }

      since = checkpoint()
      set_peer("smtp", :ok)
      wait(30s)
      sent = since.outgoing_calls("MAIL ann@example.com")
      truth = match ticket_of(ann, 1001).value.stage {
        :ready => some("is ready")
        :cancelled => some("has been cancelled")
        else => none
      }

      expect sent.all(mail => truth is some(words) and mail.body.contains(words))
      expect sent.is_empty() != is_owed_mail
      is_owed_mail = false
    }
  })
}

// ## Long outages

test "mail that's still true is sent after an outage of 74 hours" with scenarios {
  in_estate(() => {
    (ann, manager) = (living_at("ann", hoi_king(12, "B")), signed_in("admin"))
    _ = (order_for(ann, "kitchen_window"), order_for(ann, "kitchen_tap"))
    since = checkpoint()
    set_peer("smtp", :down)
    renovate(manager, hoi_king(12, "B"), "kitchen_window", "WH-150-L")
    set_aside(manager, 1002)
    wait(1h)
    restart()
    is_collected = each(false, true)
    if is_collected { hand_over(manager, 1002) }

    wait(73h)
    set_peer("smtp", :ok)
    wait(24h)
    owed: List<Text> = ["Order 1001 needs checking", "Order 1002 is ready to collect"]
    expect subjects_to_ann(since) == owed[..if is_collected { 1 } else { 2 }]
  })
}

// The relay refuses connections, hangs up, never answers or asks to be tried later.
type Trouble = down | drop | stall | busy
type Days = Int where 0 <= it <= 1000

// Each spell of an outage may end with a restart of the server.
type Spells = List<(Trouble, Days, Bool)> where 1 <= it.size <= 3

test "no outage loses any kind of mail that's still true, or sends one that isn't" (spells: Spells)
    with scenarios {
  set_time_limit(2m)
  in_estate(() => {
    (ann, manager) = (living_at("ann", hoi_king(12, "B")), signed_in("admin"))
    for fitting_id in ["kitchen_window", "kitchen_tap", "gate_lock", "shower_head"] {
      _ = order_for(ann, fitting_id)
    }

    set_peer("smtp", :down)
    renovate(manager, hoi_king(12, "B"), "kitchen_window", "WH-150-L")
    set_aside(manager, 1002)
    cancel_by_office(manager, 1003)
    collect(manager, 1004)
    for (trouble, days, restarts) in spells {
      response: PeerResponse = match trouble {
        :down => :down
        :drop => :drop
        :stall => :stall
        :busy => :status(451)
      }

      set_peer("smtp", response, optional: true)
      wait(24h * days)
      if restarts { restart() }
    }

    since = checkpoint()
    set_peer("smtp", :ok)
    wait(1h)
    expect subjects_to_ann(since) == [
      "Order 1001 needs checking",
      "Order 1002 is ready to collect",
      "Order 1003 has been cancelled",
    ]
  })
}

test "a mail that the relay refuses outright is given up, and holds up no other" with scenarios {
  in_estate(() => {
    (ann, manager) = (living_at("ann", hoi_king(12, "B")), signed_in("admin"))
    _ = (order_for(ann, "kitchen_window"), order_for(ann, "kitchen_tap"))
    set_peer("smtp", :status(550))
    renovate(manager, hoi_king(12, "B"), "kitchen_window", "WH-150-L")
    set_aside(manager, 1002)
    wait(1m)
    since = checkpoint()
    set_peer("smtp", :ok)
    cancel_by_office(manager, order_for(ann, "gate_lock"))
    wait(1h)
    expect subjects_to_ann(since) == ["Order 1003 has been cancelled"]
  })
}
