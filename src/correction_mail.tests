import calls { Edit, Seen }
import tasks
import server/scenarios {
  Checkpoint, TestClient, checkpoint, listen_at, set_peer, wait, write_bytes,
}
import ../share/building { Run }
import ../share/catalogue { Name }
import ./account { signed_in }
import ./blocks
import ./homes
import ./main { play_with }
import ./orders
import ./people { invited }
import ./sample
import ./helpers/estate {
  anns_flat, exception_in, hoi_king, plan_window, relist, remove_exception, renovate, renovating,
  resize,
}
import ./helpers/mailbox { correction_mails, mailed }
import ./helpers/moving { living_at, move_in, move_out }
import ./helpers/ordering {
  cancel_own, collect, keep_part, order_at_counter, order_for, set_aside, switch_part, to_check,
}
import ./helpers/returning { exchanged, misfit, take_in }
import ./helpers/scenes { after_collecting, after_ordering, in_estate, restart }

const to_long_left = "1001: WH-120-R, 120 mm -> WH-150-L, 150 mm"
const to_long_right = "1001: WH-120-R, 120 mm -> WH-150-R, 150 mm"
const to_nothing = "1001: WH-120-R, 120 mm -> no part for this fitting"

// Ann's order 1001 is for WH-120-R. The scene also gets a checkpoint to read the mail from.
fn watching_mail(scene: fn(TestClient, TestClient, Checkpoint)) {
  after_ordering("kitchen_window", 1, (ann, kit) => scene(ann, kit, checkpoint()))
}

test "an exception is mailed once, without its note, and leaves the order alone" with scenarios {
  watching_mail((ann, kit, since) => {
    placed = ann.send(Server.orders.one(1001))
    renovate(kit, anns_flat, "kitchen_window", "WH-150-L", note: "Measured on site")
    [sent] = correction_mails(since, "MAIL ann@example.com") else panic("there should be one mail")
    expect sent.header("subject") == "Order 1001 needs checking 訂單 1001 需要確認"
    expect sent.body.trim().lines() == [
      "Our records for your flat have changed.",
      "You ordered: WH-120-R, 120 mm",
      "Our records now give: WH-150-L, 150 mm",
      "Your order hasn't been changed. Please check it at the link below.",
      "",
      "你單位的紀錄已更改。",
      "你訂購的零件：WH-120-R, 120 mm",
      "按最新紀錄：WH-150-L, 150 mm",
      "訂單並未更改。請按以下連結核對。",
      "",
      "https://app.example/orders/1001",
    ]

    now = ann.send(Server.orders.one(1001))
    expect (now.ticket.item, now.history) == (placed.ticket.item, placed.history)
    expect to_check(kit) == [1001]

    renovate(kit, anns_flat, "kitchen_window", "WH-150-L", note: "Measured again")
    expect mailed(since) == [to_long_left] and since.places_reached("Measured").is_empty()
  })
}

test "a layout's change is mailed for each resident's open order, in their own hand"
    with scenarios {
  watching_mail((ann, kit, since) => {
    _ = order_for(living_at("bo", hoi_king(12, "A")), "kitchen_window")
    collect(kit, order_for(ann, "kitchen_window"))
    _ = order_at_counter(kit, anns_flat, "kitchen_window")
    plan_window(signed_in("admin"), "WH-120-L", "WH-150-L")
    expect mailed(since, "MAIL ann@example.com") == [to_long_right]
    expect mailed(since, "MAIL bo@example.com") == ["1002: WH-120-L, 120 mm -> WH-150-L, 150 mm"]
    expect mailed(since).size == 2
  })
}

test "a ready order is mailed for a new size, but not for a new price or name" with scenarios {
  in_estate(() => {
    (ann, manager) = (living_at("ann", hoi_king(12, "B")), signed_in("admin"))
    set_aside(manager, order_for(ann, "kitchen_stay"))
    since = checkpoint()
    relist(manager, "stay", listing => { listing.price = 70 })
    relist(manager, "stay", listing => { listing.name = Name { english: "Stay" } })
    expect mailed(since).is_empty()

    resize(manager, "stay", "350 mm")
    expect mailed(since) == ["1001: WS-300, 300 mm -> WS-300, 350 mm"]
    relist(manager, "stay", listing => { listing.price = 80 })
    expect mailed(since).size == 1

    later = checkpoint()
    resize(manager, "stay", "")
    expect mailed(later) == ["1001: WS-300, 300 mm -> WS-300, no size given"]
    expect correction_mails(later)[0].body.contains("按最新紀錄：WS-300, 未註明尺寸")
  })
}

test "a correction that Keep has answered isn't mailed again, but a different one is"
    with scenarios {
  watching_mail((ann, kit, since) => {
    renovate(kit, anns_flat, "kitchen_window", "WH-150-L")
    expect mailed(since) == [to_long_left]
    keep_part(ann, 1001)
    remove_exception(kit, anns_flat, "kitchen_window")
    renovate(kit, anns_flat, "kitchen_window", "WH-150-L")
    expect mailed(since) == [to_long_left]
    renovate(kit, anns_flat, "kitchen_window", "WH-150-R")
    expect mailed(since) == [to_long_left, to_long_right]
    renovate(kit, anns_flat, "kitchen_window", none)
    expect mailed(since) == [to_long_left, to_long_right, to_nothing]
    expect correction_mails(since)[2].body.contains("按最新紀錄：此配件沒有相應的零件")
  })
}

test "an exception on Take back is mailed for other orders, unless the return is refused"
    with scenarios {
  after_collecting("kitchen_window", 1, (ann, kit) => {
    (_, since) = (order_for(ann, "kitchen_window"), checkpoint())
    expect take_in(kit, 1001, exchanged(misfit(none))) fails e and e.message.contains("no part")
    expect mailed(since).is_empty()
    take_in(kit, 1001, exchanged(misfit("WH-150-L")))
    expect ann.send(Server.orders.one(1003)).replaces == 1001
    expect mailed(since) == ["1002: WH-120-R, 120 mm -> WH-150-L, 150 mm"]
  })
}

test "changing, removing or adding a run is mailed, for each of a resident's orders"
    with scenarios {
  watching_mail((ann, _, since) => {
    (_, manager) = (order_for(ann, "kitchen_stay"), signed_in("admin"))
    runs = manager.send(Server.blocks.one("hoi_king")).runs
    listed = runs.first_where(it => it.id == "small_low") else panic("it's in the sample")
    flipped = Run { ..listed.run, as_drawn: listed.run.mirrored, mirrored: listed.run.as_drawn }
    _ = manager.send(Server.blocks.update_run("hoi_king", listed.id, Edit.of(listed.run, flipped)))
    expect mailed(since) == ["1001: WH-120-R, 120 mm -> WH-120-L, 120 mm"]

    removed = checkpoint()
    seen = Seen.of(blocks.ListedRun { ..listed, run: flipped })
    manager.send(Server.blocks.remove_run("hoi_king", seen))
    expect mailed(removed) == [to_nothing, "1002: WS-300, 300 mm -> no part for this fitting"]

    added = checkpoint()
    manager.send(Server.blocks.add_run("hoi_king", Run { ..listed.run, layout_id: "small_high" }))
    expect mailed(added) == [to_long_right, "1002: WS-300, 300 mm -> WS-400, 400 mm"]
  })
}

test "a correction is mailed again if it was undone, but not if only its cause has changed"
    with scenarios {
  watching_mail((_, kit, since) => {
    renovate(kit, anns_flat, "kitchen_window", "WH-150-R")
    expect mailed(since) == [to_long_right]
    remove_exception(kit, anns_flat, "kitchen_window")
    expect mailed(since) == [to_long_right]
    renovate(kit, anns_flat, "kitchen_window", "WH-150-R")
    expect mailed(since) == [to_long_right, to_long_right]
    plan_window(signed_in("admin"), "WH-120-L", "WH-150-L")
    remove_exception(kit, anns_flat, "kitchen_window")
    expect mailed(since) == [to_long_right, to_long_right]
  })
}

test "someone who has moved out isn't mailed what is done to the flat" with scenarios {
  watching_mail((ann, kit, since) => {
    move_out(kit, "ann")
    match each(0..3) {
      0 => ann.send(Server.homes.ask(hoi_king(12, "B")))
      1 => move_in(ann, "ann", hoi_king(13, "B"))
      else => {}
    }

    _ = order_for(living_at("bo", hoi_king(12, "B")), "kitchen_window")
    renovate(kit, anns_flat, "kitchen_window", "WH-150-L")
    expect mailed(since, "MAIL ann@example.com").is_empty() and to_check(kit) == [1001, 1002]
    expect mailed(since) == ["1002: WH-120-R, 120 mm -> WH-150-L, 150 mm"]
  })
}

// ## Mail that's held up

fn restart_and_restore_relay() {
  wait(5m)
  restart()
  set_peer("smtp", :ok)
  wait(15m)
}

test "after an outage and a restart, only the latest correction is mailed" with scenarios {
  watching_mail((_, kit, since) => {
    set_peer("smtp", :down)
    renovate(kit, anns_flat, "kitchen_window", "WH-150-L")
    renovate(kit, anns_flat, "kitchen_window", "WH-150-R")
    restart_and_restore_relay()
    expect mailed(since) == [to_long_right]
  })
}

type Meanwhile = switches | keeps | cancels | collects | moves_out | is_undone

fn make(ann: TestClient, kit: TestClient, meanwhile: Meanwhile) {
  match meanwhile {
    :switches => switch_part(ann, 1001)
    :keeps => keep_part(ann, 1001)
    :cancels => cancel_own(ann, 1001)
    :collects => collect(kit, 1001)
    :moves_out => move_out(kit, "ann")
    :is_undone => remove_exception(kit, anns_flat, "kitchen_window")
  }
}

test "a mail that an outage held up is dropped if it's no longer true" with scenarios {
  watching_mail((ann, kit, since) => {
    set_peer("smtp", :down)
    renovate(kit, anns_flat, "kitchen_window", "WH-150-L")
    renovate(kit, anns_flat, "kitchen_window", "WH-150-R")
    make(ann, kit, Meanwhile.all[each(0..Meanwhile.all.size)])
    restart_and_restore_relay()
    expect mailed(since).is_empty()
  })
}

test "a correction that comes back during an outage is mailed once" with scenarios {
  watching_mail((_, kit, since) => {
    set_peer("smtp", :down)
    renovate(kit, anns_flat, "kitchen_window", "WH-150-L")
    if each(true, false) {
      renovate(kit, anns_flat, "kitchen_window", "WH-150-R")
    } else {
      remove_exception(kit, anns_flat, "kitchen_window")
    }

    renovate(kit, anns_flat, "kitchen_window", "WH-150-L")
    restart_and_restore_relay()
    expect mailed(since) == [to_long_left]
  })
}

// Sends the server a relay's line, and returns its answer.
fn as_relay(line: Str) -> Text { write_bytes("relay", "{line}\r\n", 10s).bytes().utf8_lossy() }

// The fake relay takes a mail at once, however slow it's set to be, so this scene plays the relay.
// The manager is the resident, since joining would need a mail.
test "a mail is dropped if it stops being true while the relay is answering" with scenarios {
  play_with("127.0.0.1:2525", [], () => {
    manager = signed_in("admin")
    manager.send(Server.sample.load())
    move_in(manager, "Estate manager", hoi_king(12, "B"))
    _ = order_for(manager, "kitchen_window")
    listen_at("relay", 2525)
    renovate(manager, anns_flat, "kitchen_window", "WH-150-L")
    for (line, answer) in [
      ("220 Hi", "EHLO"), ("250 Hi", "MAIL"), ("250 OK", "RCPT"), ("250 OK", "DATA"),
    ] {
      expect as_relay(line).starts_with(answer)
    }

    is_undone = each(false, true)
    if is_undone { remove_exception(manager, anns_flat, "kitchen_window") }
    is_completed = as_relay("354 Go on").contains("\r\n.\r\n")
    expect is_completed != is_undone
  })
}

// ## Crashes, and people acting at once

test "whatever fails, an exception is mailed exactly if it was saved" with scenarios {
  watching_mail((_, kit, since) => {
    set_peer("smtp", :down, optional: true)
    _ = simulate(() => kit.post_call(renovating(anns_flat, "kitchen_window", "WH-150-L")))
    restart_and_restore_relay()
    expected: List<Text> = if to_check(kit) == [1001] { [to_long_left] } else { [] }
    expect mailed(since) == expected
  })
}

test "when three clerks record an exception at once, only the one that's saved is mailed"
    with scenarios {
  watching_mail((_, kit, since) => {
    clerks = [kit, invited("lam", :clerk).0, invited("mei", :clerk).0]
    numbers: List<Text?> = ["WH-150-L", "WH-150-R", none]
    simulate(only: [], () => {
      replies = tasks.map_index(
        3,
        i => clerks[i].post_call(renovating(anns_flat, "kitchen_window", numbers[i])),
      )
      expect replies.count(reply => reply.status() < 300) == 1
    })

    exception = exception_in(kit, anns_flat, "kitchen_window") else panic("one was saved")
    saved = numbers.find(exception.number) else panic("it's theirs")
    expect mailed(since) == [[to_long_left, to_long_right, to_nothing][saved]]
  })
}
