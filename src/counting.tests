import calls { Edit }
import test_tabs { BrowserTab, css }
import server/scenarios { TestClient, becomes_true, wait }
import ./parts
import ./people { invited }
import ./helpers/estate { hoi_king }
import ./helpers/moving { living_at }
import ./helpers/ordering { cancel_own, order_for, set_aside }
import ./helpers/scenes { in_estate }
import ./helpers/stock { on_shelf, put_all_back }

const question = "How many are on the shelf?"

fn open_count(tab: BrowserTab) {
  tab.click("Actions for WS-300")
  tab.click("Count stock")
}

// Kit has opened "Count stock" for WS-300, of which there are 20. The scene gets that tab, Ann, who
// is a resident, and Lam, who is another clerk.
fn while_counting(scene: fn(BrowserTab, TestClient, TestClient)) {
  in_estate(() => {
    tab = invited("kit", :clerk).0.open_tab("/parts")
    open_count(tab)
    expect tab.value(question) == "20"
    scene(tab, living_at("ann", hoi_king(12, "B")), invited("lam", :clerk).0)
  })
}

fn save(tab: BrowserTab, count: Int) {
  tab.type(question, "{count}")
  tab.click("Save")
}

test "a count is refused if parts were set aside before it was typed" with scenarios, test_tabs {
  while_counting((tab, ann, lam) => {
    set_aside(lam, order_for(ann, "kitchen_stay", 5))
    expect becomes_true(15s, () => tab.texts(css("tr", showing: "WS-300"))[0].ends_with(" 15 0"))
    save(tab, 19)
    expect on_shelf(lam, "WS-300") == 15
    expect tab.has_text(css("dialog"), "The shelf now has 15")
    tab.click("Save")
    expect tab.has_text(css("dialog"), "type what you find") and on_shelf(lam, "WS-300") == 15
    save(tab, 14)
    expect on_shelf(lam, "WS-300") == 14 and not tab.is_visible(question)
    expect not tab.screen().contains("may not have been saved")
  })
}

test "a count is saved if a different part was set aside" with scenarios, test_tabs {
  while_counting((tab, ann, lam) => {
    set_aside(lam, order_for(ann, "cabinet_hinge", 5))
    wait(15s)
    save(tab, 19)
    expect on_shelf(lam, "WS-300") == 19 and not tab.is_visible(question)
  })
}

test "a count that was typed before a reload doesn't come back" with scenarios, test_tabs {
  while_counting((tab, ann, lam) => {
    tab.type(question, "19")
    set_aside(lam, order_for(ann, "kitchen_stay", 5))
    wait(5s)
    tab.reload()
    open_count(tab)
    expect tab.value(question) == "15"
  })
}

test "a count whose reply is lost is saved, and one that makes no sense isn't"
    with scenarios, test_tabs {
  while_counting((tab, _, lam) => {
    save(tab, -1)
    expect tab.has_text(css("dialog"), "Enter 0 or more.")
    save(tab, 100_001)
    expect tab.has_text(css("dialog"), "more than a shelf could hold")
    tab.set_network(:lost_reply(1))
    save(tab, 19)
    wait(30s)
    expect on_shelf(lam, "WS-300") == 19 and not tab.is_visible(question)
  })
}

type Few = Int where 1 <= it <= 3

// What Lam does to the shelf, and what Kit does in the form.
type Step = set_aside(Few) | set_other_aside | put_back | count_more(Few) | enter(Few) | save
type Steps = List<Step> where it.size <= 6

test "a count is saved exactly when the shelf has what the clerk was last told" (
  steps: Steps,
  hears_changes: Bool,
) with scenarios, test_tabs {
  set_time_limit(2m)
  while_counting((tab, ann, lam) => {
    var shelf = 20, told = 20, counted = some(20), held = List<(Int, Int)>()
    for step in steps + [:save, :enter(1), :save, :enter(1), :save] {
      tab.set_network(if hears_changes or step == :save { :ok } else { :offline }, optional: true)
      match step {
        :set_aside(quantity) => {
          number = order_for(ann, "kitchen_stay", quantity)
          set_aside(lam, number)
          held.push((number, quantity))
          shelf -= quantity
        }
        :set_other_aside => set_aside(lam, order_for(ann, "cabinet_hinge", 1))
        :put_back => if held.pop() is some((number, quantity)) {
          cancel_own(ann, number)
          put_all_back(lam)
          shelf += quantity
        }
        :count_more(more) =>
          shelf = lam.send(Server.parts.count("WS-300", Edit.of(shelf, shelf + more)))
        :enter(missing) => {
          tab.type(question, "{20 - missing}")
          counted = 20 - missing
        }
        :save => {
          tab.click("Save")
          wait(2s)
          if counted is some(count) and shelf == told {
            expect on_shelf(lam, "WS-300") == count and not tab.is_visible(question)
            return
          }

          // A count that was refused is no use, so pressing again doesn't save it either.
          if counted is not none { (told, counted) = (shelf, none) }
          expect on_shelf(lam, "WS-300") == shelf
          expect tab.has_text(css("dialog"), "The shelf now has {told},")
        }
      }

      wait(2s)
    }

    panic("the last count should have been saved")
  })
}
