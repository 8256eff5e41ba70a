// A block's floors and flats, and which layout each flat has.
import ./catalogue { Name }

// The ground floor is 0.
pub type Floor = Int where 0 <= it <= 120, "Enter a floor from 0 to 120."

const flat_characters = ascii_set_where(c => c is 'A'..='Z' | '0'..='9')

pub type FlatName = Text
  where 1 <= it.size <= 4 and it.bytes.all(c => flat_characters.has(c)),
    "A flat's name has up to four capital letters or digits, as in A or 01."

pub data Flat { block_id: Text, floor: Int, name: Text }
pub data Address { flat: Flat, block: Name }

// Each floor has the same `flats`. Many blocks have no 4th or 14th floor, or have a refuge floor
// with no flats on it, and those are `skipped`.
pub data Outline {
  name: Name,
  lowest: Floor = 1,
  highest: Floor,
  skipped: List<Floor> = [],
  flats: List<FlatName>,
}
  where lowest <= highest, "The highest floor can't be below the lowest.",
    1 <= flats.size <= 60, "A floor has from 1 to 60 flats.",
    Set.of(flats).size == flats.size, "Each flat on a floor needs its own name."

pub fn Outline.has_floor(self, floor: Int) -> Bool {
  @lowest <= floor <= @highest and not @skipped.any(it => it == floor)
}

pub fn Outline.has_flat(self, floor: Int, name: Str) -> Bool {
  @has_floor(floor) and @flats.any(it => it == name)
}

pub fn Outline.floors(self) -> List<Int> {
  var floors = List<Int>()
  for floor in @lowest..=@highest {
    if @has_floor(floor) { floors.push(floor) }
  }

  floors
}

// Some of the flats on a run of floors, which have a layout either as it's drawn or as its mirror
// image. Other flats on those floors may be in another run.
pub data Run {
  lowest: Floor,
  highest: Floor,
  layout_id: Text,
  as_drawn: List<Text> = [],
  mirrored: List<Text> = [],
}
  where lowest <= highest, "The run can't end below the floor where it starts.",
    not (as_drawn.is_empty() and mirrored.is_empty()), "Tick at least one flat.",
    as_drawn.all(name => not mirrored.has(name)), "A flat can't be both as drawn and mirrored."

pub fn Run.has_name(self, name: Str) -> Bool { @as_drawn.has(name) or @mirrored.has(name) }

pub fn Run.covers(self, floor: Int, name: Str) -> Bool {
  @lowest <= floor <= @highest and @has_name(name)
}

pub fn Run.overlaps(self, other: Run) -> Bool {
  shares_floor = @lowest <= other.highest and other.lowest <= @highest
  shares_floor
    and (@as_drawn.any(name => other.has_name(name)) or @mirrored.any(name => other.has_name(name)))
}

pub fn Run.fits(self, outline: Outline) -> Bool {
  // The server's mutations and its checks both call this, so it has its own claim.
  claim result
    == (outline.lowest <= @lowest <= @highest <= outline.highest and every name: Text {
      if @has_name(name) {
        any flat in outline.flats { flat == name }
      }
    })

  outline.lowest <= @lowest
    and @highest <= outline.highest
    and @as_drawn.all(name => outline.flats.any(it => it == name))
    and @mirrored.all(name => outline.flats.any(it => it == name))
}
