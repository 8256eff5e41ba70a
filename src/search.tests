import calls { Seen }
import test_tabs { BrowserTab, css, open_blank_tab }
import extra/data_table { Query }
import server/scenarios { TestClient, becomes_true }
import ../share/building { Flat, FlatName, Outline, Run }
import ../share/catalogue { Name }
import ../share/counter_tabs { Tab }
import ./account { joined, signed_in }
import ./blocks
import ./counter
import ./leftovers
import ./returns { Slip }
import ./helpers/estate { anns_flat, delete_block, hoi_king, rename_block, renovate, resize }
import ./helpers/moving { living_at, move_in, move_out }
import ./helpers/ordering {
  collect, order_at_counter, order_for, quote_for, set_aside, switch_part,
}
import ./helpers/returning { exchanged, one_not_needed, refunds_of, take_in }
import ./helpers/scenes { after_ordering, in_estate }
import ./helpers/searching { found_on }

// Returns the id of a new block, which has these flats on each floor from G/F to 22/F.
fn add_block(name: Name, flats: List<FlatName>) -> Text {
  manager = signed_in("admin")
  id = manager.send(Server.blocks.add(Outline { name, lowest: 0, highest: 22, flats }))
  as_drawn = flats.map(it => Text(it))
  manager.send(Server.blocks.add_run(id, Run {
    lowest: 0,
    highest: 22,
    layout_id: "small_low",
    as_drawn,
  }))

  id
}

const neighbours: List<Text> = ["ann", "bo", "cy", "di"]

// Each of the neighbours in turn moves into one of these flats, and orders a window handle.
fn settle(flats: [Flat]) {
  for i, flat in flats {
    _ = order_for(living_at(neighbours[i], flat), "kitchen_window")
  }
}

table Screen | path: Str    | name_cell: Str {
  counter    | "/counter"   | "tbody td:nth-child(2)"
  residents  | "/residents" | "tbody td:first-child"
}

// Opens a screen as the manager, in a browser that's set to this language.
fn open_in(language: Str, screen: Screen) -> BrowserTab {
  manager = signed_in("admin")
  if language == "en-US" { return manager.open_tab(screen.path) }  // That's a browser's default.
  manager.open_tab("/account", browser: language).close()
  tab = open_blank_tab(browser: language)
  tab.set_language(language)
  tab.visit(screen.path)
  tab
}

fn expect_on(screen: Screen, cases: [(Str, Str)], language: Str = "en-US") {
  tab = open_in(language, screen)
  for (search, names) in cases {
    found = found_on(tab, search, cell: screen.name_cell)
    expect (screen, search, found) == (screen, search, names)
  }
}

// Returns each row's order and flat.
fn rows_in(clerk: TestClient, counter_tab: Tab, search: Str) -> List<(Int, Flat)> {
  query = Query { search }
  match counter_tab {
    :to_put_back =>
      clerk.send(Server.leftovers.list(query)).rows.map(it => (it.order_number, it.address.flat))
    :returns =>
      clerk.send(Server.returns.list(query)).rows.map(it => (it.order_number, it.address.flat))
    else => clerk.send(Server.counter.list(counter_tab.queue(), query)).rows
      .map(it => (it.ticket.number, it.address.flat))
  }
}

fn order_tap_for(clerk: TestClient, flat: Flat) {
  _ = order_at_counter(clerk, flat, "kitchen_tap", customer: "Mrs Ho 91234567")
}

// ## Addresses

test "a flat's address doesn't list its neighbours" with scenarios, test_tabs {
  in_estate(() => {
    settle(["A", "B", "F"].map(name => hoi_king(12, name)))
    expect_on(:counter, [("100", "ann bo cy")])
    expect_on(each(Screen.all), [
      ("Flat F, 12/F, Hoi King House", "cy"),
      ("Flat F 12/F Hoi King House", "cy"),
      ("Flat A 12/F", "ann"),
      ("Flat A, 12/F", "ann"),
      ("12/F", "ann bo cy"),
    ])
  })
}

// Ann, Bo and Cy each live in Flat B, 12/F, of Tower 1, Tower 2 and Tower 12.
fn settle_towers() -> List<Flat> {
  ids = [1, 2, 12].map(number => add_block(Name { english: "Tower {number}" }, ["B"]))
  flats = ids.map(block_id => Flat { block_id, floor: 12, name: "B" })
  settle(flats)
  flats
}

test "a flat's address doesn't list the same flat in another tower" with scenarios, test_tabs {
  in_estate(() => {
    _ = settle_towers()
    expect_on(each(Screen.all), [
      ("Flat B, 12/F, Tower 2", "bo"),
      ("12B Tower 2", "bo"),
      ("Flat B, 12/F, Tower 1", "ann"),
      ("Flat B, 12/F", "ann bo cy"),
    ])
  })
}

test "an address or a hand is found in either language, whatever the browser's"
    with scenarios, test_tabs {
  set_time_limit(2m)
  in_estate(() => {
    settle([hoi_king(2, "B"), hoi_king(12, "B"), hoi_king(22, "B"), hoi_king(12, "A")])
    (screen, language) = (each(Screen.all), each("zh-HK", "en-US"))
    expect open_in(language, screen).screen().contains("海景樓 12樓 B室") == (language == "zh-HK")
    expect_on(
      screen,
      [
        ("2樓", "ann"), ("2/F", "ann"), ("海景樓 12樓 B室", "bo"), ("Hoi King", "ann bo cy di"),
        ("海景樓", "ann bo cy di"),
      ],
      language: language,
    )
    expect_on(
      :counter,
      [("右款", "ann bo cy"), ("左款", "di"), ("Right-hand", "ann bo cy")],
      language: language,
    )
  })
}

test "an address is found as a Chinese keyboard types it" with scenarios, test_tabs {
  in_estate(() => {
    settle([hoi_king(2, "B"), hoi_king(12, "B"), hoi_king(12, "A")])
    expect_on(each(Screen.all), [
      ("海景樓12樓B室", "bo"), ("海景樓　１２樓　Ｂ室", "bo"), ("12樓B室 Hoi King", "bo"),
      ("B室", "ann bo"),
    ])
  })
}

test "an address may repeat a word, and lists nobody if its own flat has no rows"
    with scenarios, test_tabs {
  in_estate(() => {
    ids = ["Block A", "Block B", "Block"].map(english => add_block(Name { english }, ["B"]))
    settle(ids[..2].map(block_id => Flat { block_id, floor: 12, name: "B" }))
    expect_on(each(Screen.all), [
      ("Flat B 12/F Block B", "bo"), ("Block B, 12/F, Flat B", "bo"), ("Block B 12B", "bo"),
      ("Flat B, 12/F, Block", ""), ("12B Block", ""), ("Flat B, 23/F, Block A", ""),
    ])
  })
}

test "an order is still found by the address that it shows after its block is renamed or deleted"
    with scenarios, test_tabs {
  in_estate(() => {
    (tower_2, manager) = (copy settle_towers()[1].block_id, signed_in("admin"))
    if each(true, false) {
      rename_block(tower_2, Name { english: "East" })
      expect_on(:counter, [("Flat B, 12/F, East", "bo"), ("12B East", "bo")])
    } else {
      move_out(manager, "bo")
      delete_block(manager, tower_2)
      if each(true, false) { _ = add_block(Name { english: "Tower 2" }, ["B"]) }
    }

    expect_on(:counter, [("Flat B, 12/F, Tower 2", "bo")])
  })
}

test "a short address that could be either of two flats lists both" with scenarios, test_tabs {
  in_estate(() => {
    block_id = add_block(Name { english: "Tall" }, ["1", "11"])
    settle([(1, "11"), (11, "1"), (11, "11")].map(((floor, name)) => Flat {
      block_id,
      floor,
      name,
    }))

    expect_on(each(Screen.all), [("111 Tall", "ann bo"), ("Flat 1, 11/F, Tall", "bo")])
  })
}

test "a number beside a block's name is an address only if the block has such a flat"
    with scenarios, test_tabs {
  in_estate(() => {
    low = add_block(Name { english: "Low" }, ["1", "02"])
    settle([(3, "1"), (3, "02"), (10, "02")].map(((floor, name)) => Flat {
      block_id: low,
      floor,
      name,
    }))

    expect_on(:counter, [("1001 Low", "ann"), ("1002 Low", "cy"), ("1002", "bo cy")])
  })
}

test "a name that holds another flat's address isn't listed for it" with scenarios, test_tabs {
  in_estate(() => {
    settle([hoi_king(12, "F")])
    (eve, manager) = (joined("eve"), signed_in("admin"))
    move_in(eve, "eve", hoi_king(2, "A"))
    seen = Seen.of(quote_for(eve, "gate_lock"))
    _ = manager.send(Server.counter.place(seen, "Eve Flat F, 12/F, Hoi King House 12F", 1))
    expect_on(:counter, [
      ("Flat F, 12/F, Hoi King House", "ann"),
      ("12F Hoi King House", "ann"),
      ("eve 12/F", "Eve"),
    ])
  })
}

test "words beside an address, or a piece of one, still narrow the list" with scenarios, test_tabs {
  set_time_limit(2m)
  in_estate(() => {
    settle([hoi_king(12, "A"), hoi_king(12, "F"), hoi_king(12, "F")])
    expect_on(:counter, [
      ("1002 Hoi King House", "bo"),
      ("Hoi King House 1002", "bo"),
      ("Flat F, 12/F handle", "bo cy"),
      ("Flat F, 12/F lock", ""),
    ])
    expect_on(:residents, [("cy@example", "cy"), ("Mar 1, 2027", "ann bo cy"), ("Apr", "")])
    expect_on(each(Screen.all), [
      ("Flat F, 12/F, Hoi Ki", "bo cy"),
      ("cy Flat F, 12/F, Hoi King House", "cy"),
      ("12a", "ann"),
      (" ", "ann bo cy"),
    ])
  })
}

// ## Floors, and pieces of what a row shows

const ground_floor_flat = Flat { block_id: "hoi_yuet", floor: 0, name: "04" }

test "an order is found by its part's name, or by a flat on the ground floor"
    with scenarios, test_tabs {
  in_estate(() => {
    _ = order_for(living_at("ann", hoi_king(10, "B")), "gate_lock")
    _ = order_for(living_at("bo", ground_floor_flat), "kitchen_tap")
    tab = signed_in("admin").open_tab("/counter")
    tab.type(css("input[type=search]"), each("swan-neck", "G/F", "G04"))
    expect becomes_true(5s, () => tab.texts(css(".order-link")) == ["1002"])
  })
}

test "whatever the queue shows of an order's customer, flat or part finds that order, in either language"
    with scenarios, test_tabs {
  in_estate(() => {
    (flat, fitting_id) =
      (each(ground_floor_flat, hoi_king(21, "B")), each("gate_lock", "kitchen_tap"))
    _ = order_for(living_at("ann", flat), fitting_id)
    tab = signed_in("admin").open_tab("/counter?lang={each("en", "zh-HK")}")
    for shown in tab.texts(css("tbody td"))[1..3] + tab.texts(css(".order-link")) {
      for (search, found) in [(shown, "1001"), ("{shown} hinge", "")] {
        expect (search, found_on(tab, search)) == (search, found)
      }
    }
  })
}

test "a search for a flat on 2/F doesn't list those on 12/F, 22/F and 32/F"
    with scenarios, test_tabs {
  in_estate(() => {
    manager = signed_in("admin")
    for floor in [2, 12, 22, 32] { order_tap_for(manager, hoi_king(floor, "B")) }
    tab = manager.open_tab("/counter")
    for (search, found) in [
      ("2B", "1001"), ("12B", "1002"), ("2b", "1001"), ("2/F", "1001"), ("Flat B, 2/F", "1001"),
    ] {
      expect (search, found_on(tab, search)) == (search, found)
    }
  })
}

test "a search of the residents for 2/F doesn't list those on 12/F" with scenarios, test_tabs {
  in_estate(() => {
    _ = (living_at("ann", hoi_king(12, "B")), living_at("bo", hoi_king(2, "B")))
    tab = signed_in("admin").open_tab("/residents")
    for (search, found) in [
      ("2/F", "bo"), ("Flat B, 12/F", "ann"), ("flat b, 2/f,", "bo"), ("/F", "ann bo"),
      ("nn", "ann"),
    ] {
      expect (search, found_on(tab, search)) == (search, found)
    }

    expect found_on(tab, "1/F") == ""
    expect not tab.is_visible("Nobody has been confirmed yet.")
  })
}

// These floors begin or end with one another, and so do their flats' short names, as in 201 and
// 2010.
test "however an address is typed, it finds just the orders for that address" with scenarios {
  in_estate(() => {
    manager = signed_in("admin")
    names: List<Text> = ["B", "01", "10"]
    outline = Outline { name: Name { english: "Tall" }, highest: 120, flats: ["B", "01", "10"] }
    block_id = manager.send(Server.blocks.add(outline))
    run = Run { lowest: 1, highest: 120, layout_id: "small_low", as_drawn: names }
    manager.send(Server.blocks.add_run(block_id, run))
    flats = [2, 12, 20, 21, 22, 102, 112].flat_map(floor => names.map(name => Flat {
      block_id,
      floor,
      name,
    }))

    for flat in flats { order_tap_for(manager, flat) }

    for flat in flats {
      searches: List<(Text, List<Flat>)> = [
        ("{flat.floor}{flat.name}", [flat]),
        ("{flat.floor}{flat.name.lower_ascii()} tall", [flat]),
        ("Flat {flat.name}, {flat.floor}/F", [flat]),
        ("Flat {flat.name}, {flat.floor}/F, Tall", [flat]),
        ("{flat.floor}/F", flats.filter(it => it.floor == flat.floor)),
      ]

      for (search, expected) in searches {
        expect (search, rows_in(manager, :to_fill, search).map(row => row.1)) == (search, expected)
      }
    }
  })
}

test "a piece of a name, a part or an order's number still finds the order" with scenarios {
  in_estate(() => {
    manager = signed_in("admin")
    order_tap_for(manager, hoi_king(3, "B"))
    for search in ["001", "rs", "4567", "P-22", "20", "neck", "ink", "oi kin", "景"] {
      expect (search, rows_in(manager, :to_fill, search).size) == (search, 1)
    }
  })
}

// ## The counter's other tabs, and the table under Residents

test "the tray is searched by the part that was left, and the queue by the order's new part"
    with scenarios, test_tabs {
  after_ordering("kitchen_window", 1, (ann, kit) => {
    set_aside(kit, 1001)
    renovate(kit, anns_flat, "kitchen_window", "WH-150-L")
    switch_part(ann, 1001)
    (in_tray, in_queue) =
      (kit.open_tab("/counter?tray=to_put_back"), kit.open_tab("/counter?tray=to_fill"))
    searches = ["WH-120-R", "右款", "WH-150-L", "左款"]
    expect searches.map(it => found_on(in_tray, it)) == ["1001", "1001", "", ""]
    expect searches.map(it => found_on(in_queue, it)) == ["", "", "1001", "1001"]
  })
}

test "parts come back from a block that has been deleted, and its address still finds them"
    with scenarios, test_tabs {
  in_estate(() => {
    manager = signed_in("admin")
    collect(manager, order_at_counter(manager, ground_floor_flat, "kitchen_stay"))
    delete_block(manager, "hoi_yuet")
    slip = Slip { quantity: 1, reason: :didnt_fit }
    expect take_in(manager, 1001, exchanged(slip)) fails e and e.message.contains("give no part")
    take_in(manager, 1001, slip)
    expect refunds_of(manager, 1001) == [65]
    for address in ["/counter?tray=to_put_back", "/counter?tray=returns"] {
      expect found_on(manager.open_tab(address), "Flat 04, G/F, Hoi Yuet House") == "1001"
    }
  })
}

test "a search of the residents holds while they're sorted and moved out"
    with scenarios, test_tabs {
  in_estate(() => {
    settle([hoi_king(12, "B"), hoi_king(2, "B"), hoi_king(12, "B"), hoi_king(12, "A")])
    (tab, names) = (open_in("en-US", :residents), css(Screen.residents.name_cell))
    expect found_on(tab, "海景樓 12樓 B室") == "ann cy"
    for _ in 0..2 { tab.click(css("th button", text: "Email")) }
    expect tab.texts(names) == ["cy", "ann"]
    tab.click("Move out cy")
    tab.click("Yes, move out")
    expect tab.texts(names) == ["ann"]
  })
}

// ## Estates whose addresses are easily confused

table Tower | english: Str       | chinese: Str {
  one       | "Tower 1"          | "1座"
  two       | "Tower 2"          | ""
  twelve    | "Tower 12"         | "12座"
  annex     | "Tower 1 Annex"    | "新1座"
  two_b     | "Tower 2B"         | "2B座"
  phase     | "Phase 2, Tower 1" | "二期，1座"
  block_a   | "Block A"          | "A座"
  block_b   | "Block B"          | "B座"
  letter    | "F"                | "112樓"
}

table Storey | floor: Int {
  ground     | 0
  second     | 2
  twelfth    | 12
  top        | 22
}

table Door | text: Str {
  a        | "A"
  b        | "B"
  f        | "F"
  g        | "G"
  a1       | "A1"
  one      | "1"
  oh_one   | "01"
  word     | "FLAT"
}

data Place { tower: Tower, storey: Storey, door: Door }

// How a neighbour's place differs from the one that's searched for.
type Difference = tower(Tower) | storey(Storey) | door(Door)
type Differences = List<Difference> where it.size <= 4

fn Place.but(self, difference: Difference) -> Place {
  match difference {
    :tower(tower) => Place { ..self, tower }
    :storey(storey) => Place { ..self, storey }
    :door(door) => Place { ..self, door }
  }
}

fn Tower.title(self) -> Name { Name { english: @english, chinese: @chinese } }

// Gives each place a resident, who has a row in every tab. If `is_renamed`, each block had the next
// one's name when its orders were placed.
fn populate(places: [Place], is_renamed: Bool) -> List<Flat> {
  (manager, doors) =
    (signed_in("admin"), Door.all.map(it => FlatName.of(it.text) else panic("it's valid")))
  ids = Tower.all.map(tower => {
    named_after = if is_renamed { Tower.all[(Int(tower) + 1) % Tower.all.size] } else { tower }
    add_block(named_after.title(), doors)
  })

  flats = places.map(it => Flat {
    block_id: ids[Int(it.tower)],
    floor: it.storey.floor,
    name: it.door.text,
  })

  for i, flat in flats {
    resident = living_at("r{i}", flat)
    [_, ready, returned] =
      List.filled_by(3, _ => order_for(resident, "cabinet_hinge")) else panic("it has three")
    set_aside(manager, ready)
    collect(manager, returned)
    take_in(manager, returned, one_not_needed)
  }

  resize(manager, "hinge", "40 mm cup")
  if is_renamed {
    for id in ids { rename_block(id, Name { english: id }) }
    for i, id in ids { rename_block(id, Tower.all[i].title()) }
  }

  flats
}

fn Place.level(self) -> Text {
  if @storey == :ground { "G" } else { "{@storey.floor}" }
}

fn Place.chinese_floor(self) -> Text {
  if @storey == :ground { "地下" } else { "{@storey.floor}樓" }
}

fn Place.whole_addresses(self) -> List<Text> {
  written: Text = "Flat {@door.text}, {@level()}/F, {@tower.english}"
  block = @tower.title().in_chinese()
  [
    written,
    written.replace(",", ""),
    written.replace(", ", ",").lower_ascii(),
    "{@level()}{@door.text} {@tower.english}",
    "{block} {@chinese_floor()} {@door.text}室",
    "{block}，{@chinese_floor()}{@door.text}室",
    "{block} {@level()}{@door.text}",
  ]
}

fn Place.without_block(self) -> List<Text> {
  [
    "Flat {@door.text}, {@level()}/F",
    "Flat {@door.text} {@level()}/F",
    "{@chinese_floor()} {@door.text}室",
  ]
}

fn Place.floors(self) -> List<Text> { ["{@level()}/F", @chinese_floor()] }

test "a flat's address finds all of its rows and no other flat's, in every list and language" (
  place: Place,
  differences: Differences,
  is_renamed: Bool,
  is_chinese: Bool,
) with scenarios, test_tabs {
  set_time_limit(5m)
  in_estate(() => {
    flats = populate([place] + differences.map(it => place.but(it)), is_renamed)
    (own, manager) = (copy flats[0], signed_in("admin"))
    tab = open_in(if is_chinese { "zh-HK" } else { "en-US" }, :residents)
    expect place.whole_addresses().has(tab.texts(css("tbody a"))[0])
    all_rows = Tab.all.map(counter_tab => rows_in(manager, counter_tab, ""))
    expect all_rows.all(rows => flats.all(flat => rows.any(row => row.1 == flat)))

    in_each_block = flats.filter(it => (it.floor, it.name) == (own.floor, own.name))
    searches = place.whole_addresses().map(it => (it, flats.filter(flat => flat == own)))
      + place.without_block().map(it => (it, in_each_block))
      + place.floors().map(it => (it, flats.filter(flat => flat.floor == own.floor)))
    for (search, wanted) in searches {
      for i, counter_tab in Tab.all {
        expect (search, counter_tab, rows_in(manager, counter_tab, search))
          == (search, counter_tab, all_rows[i].filter(row => wanted.has(row.1)))
      }

      var names = List<Text>()
      for i, flat in flats {
        if wanted.has(flat) { names.push("r{i}") }
      }

      expect (search, found_on(tab, search)) == (search, names.join(" "))
    }
  })
}
