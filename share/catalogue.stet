// The parts that the counter sells, and the fittings that residents know them by.
import bytes { Bytes }

// A form shows the message that follows each `where`.
pub type Title = Text
  where not it.is_blank() and it.char_count() <= 60, "Enter a name of up to 60 characters."

pub type ShortText = Text where it.char_count() <= 60, "Keep this to 60 characters."

pub type Note = Text
  where not it.is_blank() and it.char_count() <= 300, "Write a note of up to 300 characters."

pub data Name { english: Title, chinese: ShortText = "" }

pub fn Name.in_chinese(self) -> Text {
  if @chinese.is_blank() { @english } else { @chinese }
}

const number_characters = ascii_set_where(c => c is 'A'..='Z' | '0'..='9' | '-' | '/' | '.')

// There are no small letters or spaces, so a number has only one spelling.
pub type PartNumber = Text
  where 1 <= it.size <= 20 and it.bytes.all(c => number_characters.has(c)),
    "Use up to 20 capital letters, digits and hyphens, as in WH-120-L."

pub type Dollars = Decimal(2)
pub type Price = Dollars where 0 <= it <= 99_999, "Enter a price from 0 to 99,999."

pub type Count = Int where it >= 0, "Enter 0 or more."

// What a part is for.
pub table Kind  | label: Str {
  window_handle | "Window handle"
  window_stay   | "Window stay"
  door_handle   | "Door handle"
  lock          | "Lock"
  hinge         | "Hinge"
  tap           | "Tap"
  shower        | "Shower"
  flush_lever   | "Flush lever"
  drain         | "Drain"
  light_switch  | "Switch"
  bracket       | "Bracket"
  other         | "Other"
}

// A part that comes in one version fits on `either` side.
pub type Hand = left | right | either

pub data Pair { left: PartNumber, right: PartNumber }
  where left != right, "The left and right versions need different numbers."

pub type Numbers = single(PartNumber) | pair(Pair)

// All that can be edited about a part.
pub data Listing { name: Name, size: ShortText, price: Price }

pub data Part {
  kind: Kind,
  numbers: Numbers,
  listing: Listing,

  // A "Keep" that an older release saved has no size, and is taken to be about this one.
  size_at_upgrade: Text? = none,
}

pub Part is Bytes {
  version = 2
  fn upgrade(take old: PartV1) -> Part {
    Part {
      kind: old.kind,
      numbers: old.numbers,
      listing: old.listing,
      size_at_upgrade: old.listing.size,
    }
  }
}

data PartV1 { kind: Kind, numbers: Numbers, listing: Listing }

pub PartV1 is Bytes

pub fn Part.versions(self) -> List<(Hand, PartNumber)> {
  match @numbers {
    :single(number) => [(Hand.either, number)]
    :pair(pair) => [(Hand.left, pair.left), (Hand.right, pair.right)]
  }
}

// One version of a part, as it's handed over the counter.
pub data Item { number: Text, kind: Kind, hand: Hand, listing: Listing }

// All that decides whether an item fits. Its name and its price don't.
pub data Fit { number: Text, size: Text }

pub fn Item.fit(self) -> Fit {
  // The mutations and the rules both call this, so it has its own claim.
  claim result.number == @number and result.size == @listing.size

  Fit { number: @number, size: @listing.size }
}

// Returns none if the part doesn't come in that hand.
pub fn Part.item(self, hand: Hand) -> Item? {
  number: Text = match (@numbers, hand) {
    (:single(only), :either) => only
    (:pair(pair), :left) => pair.left
    (:pair(pair), :right) => pair.right
    else => return none
  }

  Item { number, kind: @kind, hand, listing: @listing }
}

pub type Room =
  | entrance
  | living_room
  | kitchen
  | bathroom
  | main_bedroom
  | second_bedroom
  | third_bedroom
  | balcony

// Something that a resident can point at. It takes a different part in different flats.
pub data Fitting { room: Room, kind: Kind, name: Name }
