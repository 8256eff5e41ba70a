import test_tabs { BrowserTab, css }
import server/scenarios { wait }
import ../share/building { Flat, FlatName, Outline, Run }
import ../share/catalogue { Name }
import ./account { signed_in }
import ./blocks
import ./flats { hoi_king }
import ./orders { order_for }
import ./residents { living_at }
import ./sample { in_estate }

// Returns the id of a new block, which has these flats on each floor from G/F to 22/F.
fn add_block(name: Name, flats: List<FlatName>) -> Text {
  manager = signed_in("admin")
  id = manager.send(Server.blocks.add(Outline { name, lowest: 0, highest: 22, flats }))
  as_drawn = flats.map(it => Text(it))
  manager.send(Server.blocks.add_run(id, Run {
    lowest: 0,
    highest: 22,
    layout_id: "small_low",
    as_drawn,
  }))

  id
}

const neighbours: List<Text> = ["ann", "bo", "cy", "di"]

// Each of the neighbours in turn moves into one of these flats, and orders a window handle.
fn settle(flats: [Flat]) {
  for i, flat in flats {
    _ = order_for(living_at(neighbours[i], flat), "kitchen_window")
  }
}

table Screen | path: Str    | name_cell: Str {
  counter    | "/counter"   | "tbody td:nth-child(2)"
  residents  | "/residents" | "tbody td:first-child"
}

// Returns the first word of the name in each row that the search lists.
fn found_on(tab: BrowserTab, screen: Screen, search: Str) -> Text {
  tab.type(css("input[type=search]"), search)
  wait(2s)
  tab.texts(css(screen.name_cell)).map(cell => Text(cell.cut(' ').0)).join(" ")
}

fn expect_on(screen: Screen, cases: [(Str, Str)]) {
  tab = signed_in("admin").open_tab(screen.path)
  for (search, names) in cases {
    expect (screen, search, found_on(tab, screen, search)) == (screen, search, names)
  }
}

test "a flat's address doesn't list its neighbours" with scenarios, test_tabs {
  in_estate(() => {
    settle(["A", "B", "F"].map(name => hoi_king(12, name)))
    expect_on(:counter, [("100", "ann bo cy")])
    expect_on(each(Screen.all), [
      ("Flat F, 12/F, Hoi King House", "cy"),
      ("Flat F 12/F Hoi King House", "cy"),
      ("Flat A 12/F", "ann"),
      ("Flat A, 12/F", "ann"),
      ("12/F", "ann bo cy"),
    ])
  })
}

// Ann, Bo and Cy each live in Flat B, 12/F, of Tower 1, Tower 2 and Tower 12.
fn settle_towers() -> List<Flat> {
  ids = [1, 2, 12].map(number => add_block(Name { english: "Tower {number}" }, ["B"]))
  flats = ids.map(block_id => Flat { block_id, floor: 12, name: "B" })
  settle(flats)
  flats
}

test "a flat's address doesn't list the same flat in another tower" with scenarios, test_tabs {
  in_estate(() => {
    _ = settle_towers()
    expect_on(each(Screen.all), [
      ("Flat B, 12/F, Tower 2", "bo"),
      ("12B Tower 2", "bo"),
      ("Flat B, 12/F, Tower 1", "ann"),
      ("Flat B, 12/F", "ann bo cy"),
    ])
  })
}
