import test_tabs { BrowserTab }
import server/scenarios { wait }
import ./account { signed_in }
import ./counter
import ./helpers/estate { hoi_king, plan_window, renovate }
import ./helpers/moving { living_at, move_out }
import ./helpers/ordering { order_for, ticket_of }
import ./helpers/scenes { in_estate }

// Names and sizes aren't translated, but none in the sample has four words.
fn has_english_sentence(tab: BrowserTab) -> Bool {
  var run = 0
  for word in tab.screen().words() {
    run = if word.bytes.all(c => c is 'a'..='z' | 'A'..='Z' | '\'' | ',') { run + 1 } else { 0 }
    if run == 4 { return true }
  }

  false
}

table Decision | address: Str           | button: Str {
  order        | "/find/kitchen_window" | "確認訂購"
  switch_part  | "/orders/1001"         | "改用這款零件"
  keep_part    | "/orders/1001"         | "保留這款零件"
  cancel       | "/orders/1001"         | "是，取消訂單"
}

type Upset = corrected | cancelled | moved_out

test "whatever overtakes a resident's decision, they're told in Chinese" with scenarios, test_tabs {
  set_time_limit(2m)
  (decision, upset, is_sent_first) = (each(Decision.all), each(Upset.all), each(false, true))
  in_estate(() => {
    flat = hoi_king(12, "B")
    (ann, manager) = (living_at("ann", flat), signed_in("admin"))
    _ = order_for(ann, "kitchen_window")
    plan_window(manager, "WH-120-L", "WH-150-L")
    tab = ann.open_tab("{decision.address}?lang=zh-HK")
    if decision == :cancel { tab.click("取消訂單") }
    if is_sent_first {
      tab.set_network(:late_request(2s))
      tab.click(decision.button)
    }

    match upset {
      :corrected => renovate(manager, flat, "kitchen_window", "WH-120-L")
      :cancelled => manager.send(Server.counter.cancel(ticket_of(manager, 1001), "缺貨"))
      :moved_out => move_out(manager, "ann")
    }

    wait(5s)
    if not is_sent_first and tab.is_visible(decision.button) { tab.click(decision.button) }
    expect not has_english_sentence(tab)
  })
}
