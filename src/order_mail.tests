import server/scenarios { checkpoint, last_as_reply, set_peer, wait }
import ./account { signed_in }
import ./counter
import ./flats { hoi_king }
import ./orders { order_for, ticket_of }
import ./residents { living_at }
import ./sample { in_estate }

test "a resident is mailed when their order is ready, and if the office cancels it" with scenarios {
  in_estate(() => {
    (ann, manager) = (living_at("ann", hoi_king(12, "B")), signed_in("admin"))
    (number, since) = (order_for(ann, "kitchen_tap"), checkpoint())
    manager.send(Server.counter.set_aside(ticket_of(manager, number)))
    wait(1m)
    ready = last_as_reply(since.outgoing_calls("MAIL ann@example.com"))
    expect ready.contains("Order 1001 is ready")
      and ready.contains("https://app.example/orders/1001")

    manager.send(Server.counter.cancel(ticket_of(manager, number), "Faulty"))
    wait(1m)
    sent = since.outgoing_calls("MAIL ann@example.com")
    expect sent.size == 2 and last_as_reply(sent).contains("Order 1001 has been cancelled")
  })
}

test "a mail that an outage held up doesn't call a cancelled order ready" with scenarios {
  in_estate(() => {
    (ann, manager) = (living_at("ann", hoi_king(12, "B")), signed_in("admin"))
    (number, since) = (order_for(ann, "kitchen_tap"), checkpoint())
    set_peer("smtp", :down)
    manager.send(Server.counter.set_aside(ticket_of(manager, number)))
    wait(30m)
    manager.send(Server.counter.cancel(ticket_of(manager, number), "Faulty"))
    set_peer("smtp", :ok)
    wait(30m)
    sent = since.outgoing_calls("MAIL ann@example.com")
    expect sent.size == 1 and last_as_reply(sent).contains("Order 1001 has been cancelled")
  })
}
