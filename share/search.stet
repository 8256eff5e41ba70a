// The search at the counter and under Residents, in English or Chinese. A whole address finds just
// its flat. Anything else is a list of words, each of which may be a piece of anything in a row.
import text_search
import extra/data_table { Query }
import ./building { Address, Flat, FlatName, Outline }
import ./catalogue { Name }

// A floor and a flat's name, which each block may have.
data Spot { floor: Int, name: Text }

// How a search has been read.
pub type Search =
  | spot(Spot)                                     // That flat in every block.
  | address(spots: List<Spot>, block: NamedBlock)  // "111" may be on 1/F or on 11/F.
  | spot_among_words(spot: Spot, words: List<Text>)
  | words(List<Text>)

// An order has the name that its block had then. So a name that a block has `today` goes by
// `names`, which are today's by block id, and a `former` one by the row. `key` is as `block_key`
// gives it.
type NamedBlock = today(key: Text, names: Map<Text, Name>) | former(key: Text)

// Takes the first reading that fits. `blocks` are all of the estate's, by id. `is_on_rows` says
// whether some row shows a block with that key, which may have been renamed or deleted since.
pub fn Search.new(query: Query, blocks: [(Text, Outline)], is_on_rows: fn(Str) -> Bool) -> Search {
  (terms, words) = (terms_of(query.search), query.search_words())
  as_spot(terms)
    else as_written_address(terms, blocks, key => is_on_rows(key))
    else as_short_address(terms, blocks)
    else as_spot_among_words(terms, words)
    else :words(words)
}

// `text` is all that the row may be found by, apart from its address.
pub fn Search.finds(self, address: Address, text: Str) -> Bool {
  match self {
    :spot(spot) => spot.has(address.flat)
    :address(spots, block) => spots.any(spot => spot.has(address.flat)) and block.has(address)
    :spot_among_words(spot, words) => spot.has(address.flat) and has_words(address, text, words)
    :words(words) => has_words(address, text, words)
  }
}

fn Spot.has(self, flat: Flat) -> Bool { @floor == flat.floor and @name == flat.name }

fn NamedBlock.has(self, address: Address) -> Bool {
  match self {
    :today(key, names) => has_key(names.get(address.flat.block_id) else address.block, key)
    :former(key) => has_key(address.block, key)
  }
}

// ## The readings

// "Flat B, 12/F"
fn as_spot(terms: [Text]) -> Search? { :spot(try written_spot(terms)) }

// "Flat B, 12/F, Tower 2" or "海景樓 12樓 B室"
fn as_written_address(
  terms: [Text],
  blocks: [(Text, Outline)],
  is_on_rows: fn(Str) -> Bool,
) -> Search? {
  for (end, key) in ends_of(terms, terms_in_written_spot) {
    spot = written_spot(end) else continue
    if blocks.any(((_, outline)) => has_key(outline.name, key)) {
      return :address([spot], named_today(key, blocks))
    }

    if is_on_rows(key) { return :address([spot], :former(key)) }
  }

  none
}

// "12B Tower 2"
fn as_short_address(terms: [Text], blocks: [(Text, Outline)]) -> Search? {
  for (end, key) in ends_of(terms, terms_in_short_spot) {
    named = blocks.filter(((_, outline)) => has_key(outline.name, key))
    spots = named.flat_map(((_, outline)) => short_spots(end[0], outline))
    if not spots.is_empty() { return :address(spots, named_today(key, blocks)) }
  }

  none
}

// "Flat F, 12/F handle", which still means just that flat.
fn as_spot_among_words(terms: [Text], words: [Text]) -> Search? {
  for end in terms_in_written_spot..=terms.size {
    spot = written_spot(terms[end - terms_in_written_spot..end]) else continue
    return :spot_among_words(spot, words)
  }

  none
}

fn named_today(key: Str, blocks: [(Text, Outline)]) -> NamedBlock {
  :today(key, Map.of(blocks, ((id, outline)) => (id, outline.name)))
}

// ## An address's terms

// A Chinese keyboard types a wide form of each ASCII character, which is this far from it.
const wide_offset = 0xfee0

// Leaves out what makes no difference to an address: case, accents, commas, the width of letters
// and the spaces around Chinese characters. It gives "12樓" as "12/f".
fn terms_of(text: Str) -> List<Text> {
  var spaced = ""
  for char in text_search.fold(text).replace("地下", " g樓").chars {
    spaced += match char {
      ',' | '，' | '\u{3000}' => " "
      '樓' => "/f "
      '\0'..='~' => "{char}"
      '！'..='～' => "{Char(u8(u32(char) - wide_offset))}".lower_ascii()
      else => " {char} "
    }
  }

  spaced.words().list().map(term => term.utf8_lossy())
}

pub fn block_key(name: Str) -> Text { terms_of(name).join(" ") }

fn has_key(name: Name, key: Str) -> Bool {
  block_key(name.english) == key or block_key(name.in_chinese()) == key
}

// Returns the first and the last `size` terms, each with the rest as a block's key.
fn ends_of(terms: [Text], size: Size) -> List<(List<Text>, Text)> {
  if terms.size <= size { return [] }
  last = terms.size - size
  [(terms[..size], terms[size..].join(" ")), (terms[last..], terms[..last].join(" "))]
}

// A written spot is "flat", "b" and "12/f", and a short one is just "12b".
const terms_in_written_spot = 3
const terms_in_short_spot = 1

// Reads "Flat B, 12/F" or "12樓 B室".
fn written_spot(terms: [Text]) -> Spot? {
  match terms {
    ["flat", name, floor] | [floor, name, "室"] | [floor, "flat", name] => Spot {
      floor: try floor_number(try floor.strip_suffix("/f")),
      name: try FlatName.of(name.upper_ascii()),
    }
    else => none
  }
}

// Reads "12B". Only the block's outline tells that from a word such as "gate", or an order's
// number.
fn short_spots(term: Str, outline: Outline) -> List<Spot> {
  outline.flats.filter_map(name => {
    floor = try floor_number(try term.strip_suffix(name.lower_ascii()))
    if term.to_int() is not none and not outline.has_floor(floor) { return none }
    Spot { floor, name }
  })
}

fn floor_number(text: Str) -> Int? {
  if text == "g" { 0 } else { text.parse_digits(10) }
}

// ## Words

fn has_words(address: Address, text: Str, words: [Text]) -> Bool {
  Address { flat, block } = address
  pieces = "{text} Flat {flat.name}, {block.english} {block.chinese}"
  words.all(word => {
    is_piece = if is_floor(word) {
      has_whole(pieces, word)
    } else {
      text_search.contains(pieces, word)
    }

    is_piece or has_whole(floor_text(flat), word)
  })
}

// "2樓" isn't a piece of "12樓", even in the name of a block or a customer.
fn is_floor(word: Str) -> Bool {
  number = word.strip_suffix("/f") else word.strip_suffix("樓") else return false
  floor_number(number) is not none
}

fn floor_text(flat: Flat) -> Text {
  if flat.floor == 0 { return "G/F, G{flat.name} 地下{flat.name}室" }
  "{flat.floor}/F, {flat.floor}{flat.name} {flat.floor}樓{flat.name}室"
}

// A number only matches whole, so "2B" isn't found in 12B, nor "201" in 2010.
fn has_whole(text: Str, word: Str) -> Bool {
  text_search.find_all(text, word).any(span => {
    not is_inside_number(text, span.start) and not is_inside_number(text, span.end)
  })
}

fn is_inside_number(text: Str, at: Int) -> Bool {
  0 < at < text.size and text[at - 1].is_digit() and text[at].is_digit()
}
