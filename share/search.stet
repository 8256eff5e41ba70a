// The search at the counter and under Residents, in English or Chinese. A whole address finds just
// its flat. Anything else is a list of words, each of which may be a piece of anything in a row.
import text_search
import extra/data_table { Query }
import ./building { Address, Flat, FlatName, Outline }
import ./catalogue { Name }

// A floor and a flat's name, which each block may have.
data Spot { floor: Int, name: Text }

pub type Search {
  words: List<Text> = [],
  spots: List<Spot> = [],  // If there are any, a row has to be at one. "111" may be 1/F or 11/F.
  block: Text? = none,     // As `block_key` gives it.

  // By block id. An order has the name that its block had then, and these take that one's place.
  names: Map<Text, Name> = Map(),
}

// `blocks` are all of the estate's, by id. `is_on_rows` says whether some row shows a block with
// that key, which may have been renamed or deleted since.
pub fn Search.new(query: Query, blocks: [(Text, Outline)], is_on_rows: fn(Str) -> Bool) -> Search {
  (terms, words) = (terms_of(query.search), query.search_words())
  if written_spot(terms) is some(spot) { return Search { spots: [spot] } }

  names = Map.of(blocks, ((id, outline)) => (id, outline.name))
  for (end, block) in ends_of(terms, 3) {
    spot = written_spot(end) else continue
    if names.any((_, name) => has_key(name, block)) {
      return Search { spots: [spot], block, names }
    }

    if is_on_rows(block) { return Search { spots: [spot], block } }
  }

  for (end, block) in ends_of(terms, 1) {
    named = blocks.filter(((_, outline)) => has_key(outline.name, block))
    spots = named.flat_map(((_, outline)) => short_spots(end[0], outline))
    if not spots.is_empty() { return Search { spots, block, names } }
  }

  // "Flat F, 12/F" still means just that flat if there are other words around it.
  for at in 3..=terms.size {
    if written_spot(terms[at - 3..at]) is some(spot) { return Search { words, spots: [spot] } }
  }

  Search { words }
}

// `text` is all that the row may be found by, apart from its address.
pub fn Search.finds(self, address: Address, text: Str) -> Bool {
  Address { flat, block } = address
  if not (@spots.is_empty() or @spots.has(Spot { floor: flat.floor, name: flat.name })) {
    return false
  }

  if @block is some(key) { return has_key(@names.get(flat.block_id) else block, key) }

  pieces = "{text} Flat {flat.name}, {block.english} {block.chinese}"
  @words.all(word => {
    is_piece = if is_floor(word) {
      has_whole(pieces, word)
    } else {
      text_search.contains(pieces, word)
    }

    is_piece or has_whole(floor_text(flat), word)
  })
}

// ## Reading an address

// A Chinese keyboard types a wide form of each ASCII character, which is this far from it.
const wide_offset = 0xfee0

// Leaves out what makes no difference to an address: case, accents, commas, the width of letters
// and the spaces around Chinese characters. It gives "12樓" as "12/f".
fn terms_of(text: Str) -> List<Text> {
  var spaced = ""
  for char in text_search.fold(text).replace("地下", " g樓").chars {
    spaced += match char {
      ',' | '，' | '\u{3000}' => " "
      '樓' => "/f "
      '\0'..='~' => "{char}"
      '！'..='～' => "{Char(u8(u32(char) - wide_offset))}".lower_ascii()
      else => " {char} "
    }
  }

  spaced.words().list().map(term => term.utf8_lossy())
}

pub fn block_key(name: Str) -> Text { terms_of(name).join(" ") }

fn has_key(name: Name, key: Str) -> Bool {
  block_key(name.english) == key or block_key(name.in_chinese()) == key
}

// Returns the first and the last `size` terms, each with the rest as a block's key.
fn ends_of(terms: [Text], size: Size) -> List<(List<Text>, Text)> {
  if terms.size <= size { return [] }
  last = terms.size - size
  [(terms[..size], terms[size..].join(" ")), (terms[last..], terms[..last].join(" "))]
}

// Reads "Flat B, 12/F" or "12樓 B室".
fn written_spot(terms: [Text]) -> Spot? {
  match terms {
    ["flat", name, floor] | [floor, name, "室"] | [floor, "flat", name] => Spot {
      floor: try floor_number(try floor.strip_suffix("/f")),
      name: try FlatName.of(name.upper_ascii()),
    }
    else => none
  }
}

// Reads "12B". Only the block's outline tells that from a word such as "gate", or an order's
// number.
fn short_spots(term: Str, outline: Outline) -> List<Spot> {
  outline.flats.filter_map(name => {
    floor = try floor_number(try term.strip_suffix(name.lower_ascii()))
    if term.to_int() is not none and not outline.has_floor(floor) { return none }
    Spot { floor, name }
  })
}

fn floor_number(text: Str) -> Int? {
  if text == "g" { 0 } else { text.parse_digits(10) }
}

// ## Pieces of an address

// "2樓" isn't a piece of "12樓", even in the name of a block or a customer.
fn is_floor(word: Str) -> Bool {
  number = word.strip_suffix("/f") else word.strip_suffix("樓") else return false
  floor_number(number) is not none
}

fn floor_text(flat: Flat) -> Text {
  if flat.floor == 0 { return "G/F, G{flat.name} 地下{flat.name}室" }
  "{flat.floor}/F, {flat.floor}{flat.name} {flat.floor}樓{flat.name}室"
}

// A number only matches whole, so "2B" isn't found in 12B, nor "201" in 2010.
fn has_whole(text: Str, word: Str) -> Bool {
  text_search.find_all(text, word).any(span => {
    not is_inside_number(text, span.start) and not is_inside_number(text, span.end)
  })
}

fn is_inside_number(text: Str, at: Int) -> Bool {
  0 < at < text.size and text[at - 1].is_digit() and text[at].is_digit()
}
