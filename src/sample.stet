// A made-up estate, which a manager can load to try the app.
import calls
import server/backend { Staff, Tx }
import ../share/building { Floor, Outline, Run }
import ../share/catalogue {
  Count, Fitting, Hand, Kind, Listing, Name, Numbers, Pair, Part, Price, Room,
}
import ./access
import ./state { Block, Choice, Layout, State }

export mutation load(_: Staff, edit db: State, edit tx: Tx) {
  access.check_manager(tx)
  if not is_blank(db) {
    fail calls.invalid("The sample can only be loaded while the estate has no records.")
  }

  for part in SamplePart.all { add_part(edit db, part) }
  for fitting in SampleFitting.all { add_fitting(edit db, fitting) }
  for layout in SampleLayout.all { add_layout(edit db, layout) }
  db.blocks.insert("hoi_king", hoi_king())
  db.blocks.insert("hoi_yuet", hoi_yuet())
}

export query may_load(_: Staff, db: State) -> Bool { is_blank(db) }

fn is_blank(db: State) -> Bool {
  [db.parts.size(), db.fittings.size(), db.layouts.size(), db.blocks.size()].all(size => size == 0)
}

// ## Parts

table SamplePart | kind: Kind | number: Str | is_pair: Bool | size: Str | price: Price
    | stock: Count {
  handle      | :window_handle | "WH-120" | true  | "120 mm"        | 48    | 12
  long_handle | :window_handle | "WH-150" | true  | "150 mm"        | 76    | 6
  stay        | :window_stay   | "WS-300" | false | "300 mm"        | 65    | 20
  storm_stay  | :window_stay   | "WS-400" | false | "400 mm"        | 110   | 8
  lever       | :door_handle   | "DH-135" | true  | "135 mm"        | 120   | 5
  gate_lock   | :lock          | "GL-60"  | true  | "60 mm backset" | 285   | 1
  hinge       | :hinge         | "CH-35"  | false | "35 mm cup"     | 18.50 | 40
  mixer       | :tap           | "TP-220" | false | "220 mm spout"  | 320   | 4
  shower      | :shower        | "SH-100" | false | "100 mm"        | 95    | 9
  flush       | :flush_lever   | "FL-200" | true  | "200 mm arm"    | 38    | 10
  grate       | :drain         | "DG-100" | false | "100 mm"        | 25    | 0
  rack        | :bracket       | "LR-450" | false | "450 mm"        | 88    | 7
}

table SamplePart.names(self) -> (Str, Str) {
  :handle or :long_handle => ("Aluminium window handle", "鋁窗拉手")
  :stay or :storm_stay    => ("Steel friction stay", "不銹鋼窗鉸")
  :lever                  => ("Satin lever handle", "砂鋼門柄")
  :gate_lock              => ("Sliding gate lock", "趟閘鎖")
  :hinge                  => ("Concealed hinge", "隱藏式門鉸")
  :mixer                  => ("Swan-neck mixer", "鵝頸冷熱水龍頭")
  :shower                 => ("Hand shower", "手提花灑")
  :flush                  => ("Cistern lever", "水箱沖水掣")
  :grate                  => ("Steel grate", "不銹鋼去水隔")
  :rack                   => ("Three-pole bracket", "三竹晾衣架托")
}

fn add_part(edit db: State, row: SamplePart) {
  numbers: Numbers = if row.is_pair {
    :pair(Pair { left: "{row.number}-L", right: "{row.number}-R" })
  } else {
    :single(row.number)
  }

  (english, chinese) = row.names()
  listing = Listing { name: Name { english, chinese }, size: row.size, price: row.price }
  part = Part { kind: row.kind, numbers, listing }
  for (_, number) in part.versions() { db.stock.put(number, row.stock) }
  db.parts.insert(row.name, part)
}

// ## Fittings, and the part that each usually takes

table SampleFitting | room: Room      | english: Str    | part: SamplePart | hand: Hand | chinese: Str {
  gate_lock         | :entrance       | "Gate lock"     | :gate_lock       | :right     | "鐵閘鎖"
  front_door        | :entrance       | "Door handle"   | :lever           | :left      | "大門門柄"
  living_window     | :living_room    | "Window handle" | :handle          | :right     | "窗拉手"
  living_stay       | :living_room    | "Window stay"   | :stay            | :either    | "窗鉸"
  kitchen_window    | :kitchen        | "Window handle" | :handle          | :left      | "窗拉手"
  kitchen_stay      | :kitchen        | "Window stay"   | :stay            | :either    | "窗鉸"
  kitchen_tap       | :kitchen        | "Sink tap"      | :mixer           | :either    | "鋅盤水龍頭"
  cabinet_hinge     | :kitchen        | "Cabinet hinge" | :hinge           | :either    | "廚櫃門鉸"
  shower_head       | :bathroom       | "Shower head"   | :shower          | :either    | "花灑頭"
  flush_lever       | :bathroom       | "Flush lever"   | :flush           | :left      | "沖水掣"
  floor_drain       | :bathroom       | "Floor drain"   | :grate           | :either    | "地台去水蓋"
  main_window       | :main_bedroom   | "Window handle" | :handle          | :right     | "窗拉手"
  main_door         | :main_bedroom   | "Door handle"   | :lever           | :right     | "房門門柄"
  second_window     | :second_bedroom | "Window handle" | :handle          | :left      | "窗拉手"
  third_window      | :third_bedroom  | "Window handle" | :handle          | :left      | "窗拉手"
  laundry_rack      | :balcony        | "Laundry rack"  | :rack            | :either    | "晾衣架"
}

fn add_fitting(edit db: State, row: SampleFitting) {
  name = Name { english: row.english, chinese: row.chinese }
  db.fittings.insert(row.name, Fitting { room: row.room, kind: row.part.kind, name })
}

// ## Layouts

// The windows on the high floors take more wind, so they have heavier parts.
table SampleLayout | title: Str            | is_high: Bool | is_large: Bool {
  small_low        | "Two-bedroom, low"    | false         | false
  small_high       | "Two-bedroom, high"   | true          | false
  large_low        | "Three-bedroom, low"  | false         | true
  large_high       | "Three-bedroom, high" | true          | true
}

fn add_layout(edit db: State, layout: SampleLayout) {
  db.layouts.insert(layout.name, Layout { name: layout.title })
  for fitting in SampleFitting.all {
    if not layout.is_large and fitting.room is :third_bedroom | :balcony { continue }
    part: SamplePart = match fitting.part {
      :handle if layout.is_high => :long_handle
      :stay if layout.is_high => :storm_stay
      else => fitting.part
    }

    db.planned.insert((layout.name, fitting.name), Choice {
      part_id: part.name,
      hand: fitting.hand,
    })
  }
}

// ## Blocks

fn hoi_king() -> Block {
  outline = Outline {
    name: Name { english: "Hoi King House", chinese: "海景樓" },
    highest: 32,
    skipped: [4, 14, 24],
    flats: ["A", "B", "C", "D", "E", "F", "G", "H"],
  }

  block(outline, [
    run(1, 20, :small_low, "A E", "B F"),
    run(1, 20, :large_low, "C G", "D H"),
    run(21, 32, :small_high, "A E", "B F"),
    run(21, 32, :large_high, "C G", "D H"),
  ])
}

fn hoi_yuet() -> Block {
  outline = Outline {
    name: Name { english: "Hoi Yuet House", chinese: "海悅樓" },
    lowest: 0,
    highest: 25,
    flats: ["01", "02", "03", "04", "05", "06"],
  }

  block(outline, [
    run(0, 17, :small_low, "01 02 03", "04 05 06"),
    run(18, 25, :small_high, "04 05 06", "01 02 03"),
  ])
}

fn block(outline: Outline, runs: [Run]) -> Block {
  Block { outline, runs: Map.of(runs, it => (it.layout_id, it)) }
}

fn run(lowest: Floor, highest: Floor, layout: SampleLayout, as_drawn: Str, mirrored: Str) -> Run {
  Run {
    lowest,
    highest,
    layout_id: layout.name,
    as_drawn: names(as_drawn),
    mirrored: names(mirrored),
  }
}

fn names(text: Str) -> List<Text> { text.split(' ').list().map(name => Text(name)) }
