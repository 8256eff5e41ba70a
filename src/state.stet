// What the server saves. Rows are held in memory, and each change is synced to a log on disk before
// the reply is sent.
part order_rules
part references
part return_rules
part rules
part stock_rules
part valid_state

import time
import server/members
import server/private_rows { Private }
import server/saved_state
import server/store
import ../share/building { Address, Flat, Outline, Run }
import ../share/catalogue {
  Count, Dollars, Fitting, Hand, Item, Name, Note, Numbers, Part, Room, Title,
}
import ../share/order_status { Quantity, Reason, Stage, Step }
import ../share/search
import ./correction_mail
import ./matching
import ./roles { Role }

// A form shows the message that follows each `where`.
pub type UserName = Text
  where not it.is_blank() and it.char_count() <= 100, "Enter a name of up to 100 characters."

pub data PartIndexes { number: store.Index<Text> }

pub PartIndexes is store.Indexes<Text, Part> {
  fn add_keys(edit self, _id: Text, part: Part) {
    match part.numbers {
      :single(number) => @number.add_unique(number)
      :pair(pair) => {
        @number.add_unique(pair.left)
        @number.add_unique(pair.right)
      }
    }
  }
}

pub data Layout { name: Title }

// Which part a fitting takes, and in which hand.
pub data Choice { part_id: Text, hand: Hand }

pub data ChoiceIndexes { part: store.Index<Text>, fitting: store.Index<Text> }

pub ChoiceIndexes is store.Indexes<(Text, Text), Choice> {
  fn add_keys(edit self, key: (Text, Text), choice: Choice) {
    @part.add(choice.part_id)
    @fitting.add(key.1)
  }
}

pub data Block { outline: Outline, runs: Map<Text, Run> = Map() }
  where runs.all(
    (id, run) => runs.all((other_id, other) => id == other_id or not run.overlaps(other))
  )

// What a renovation has left in one flat. `choice` is none if the counter has no part for that.
pub data Exception { choice: Choice?, note: Note, clerk_id: Text, recorded: Moment }

// A flat's block, floor and name, and then the fitting.
pub type ExceptionKey = (Text, Int, Text, Text)

pub fn exception_key(flat: Flat, fitting_id: Str) -> ExceptionKey {
  (flat.block_id, flat.floor, flat.name, fitting_id)
}

pub data ExceptionIndexes { part: store.Index<Text>, fitting: store.Index<Text> }

pub ExceptionIndexes is store.Indexes<ExceptionKey, Exception> {
  fn add_keys(edit self, key: ExceptionKey, exception: Exception) {
    if exception.choice is some(choice) { @part.add(choice.part_id) }
    @fitting.add(key.3)
  }
}

pub type Standing = waiting | confirmed | ended
pub data Home { flat: Flat, standing: Standing, since: Moment }

pub data HomeIndexes { waiting: store.Index<Moment> }

pub HomeIndexes is store.Indexes<Text, Private<Home>> {
  fn add_keys(edit self, _id: Text, stored: Private<Home>) {
    home = stored.read_for_index(@waiting)
    if home.standing == :waiting { @waiting.add(home.since) }
  }
}

// An order has its own copy of every name, so that no later edit changes what it says.
pub data Request {
  customer: Text,
  address: Address,
  fitting_id: Text,
  room: Room,
  fitting: Name,
  quantity: Quantity,
  at: Moment,
  replaces: ReturnKey? = none,  // The return for which a clerk ordered this.
}

pub data Event { step: Step, user_id: Text, at: Moment }
pub data Order { request: Request, item: Item, stage: Stage, history: List<Event> }

// An order belongs to its resident's account, or to this if a clerk took it at the counter.
pub const walk_in = "walk-in"

// Hong Kong keeps the same time all year.
pub fn hong_kong_day(at: Moment) -> time.Date { time.date(at + 8h) }

pub data OrderIndexes {
  owner: store.Index<Text>,
  placed_by: store.Index<Text>,  // The same, without replacements.
  stage: store.Index<Text>,
  block: store.Index<Text>,         // The names that the order shows, as a search spells them.
  open_part: store.Index<Text>,     // Its amounts are what has yet to be set aside.
  paid_on: store.Index<time.Date>,  // Its amounts are the cents that were taken.
}

pub OrderIndexes is store.Indexes<Int, Private<Order>> {
  fn add_keys(edit self, _number: Int, stored: Private<Order>) {
    order = stored.read_for_index(@stage)
    @owner.add(stored.owner)
    if order.request.replaces is none { @placed_by.add(stored.owner) }
    @stage.add(order.stage.name)
    @block.add(search.block_key(order.request.address.block.english))
    @block.add(search.block_key(order.request.address.block.in_chinese()))
    match order.stage {
      :placed => @open_part.add_amount(order.item.number, order.request.quantity)
      :ready => @open_part.add_amount(order.item.number, 0)
      :collected => if order.history.last() is some(collection) {
        total = order.item.listing.price * order.request.quantity
        @paid_on.add_amount(hong_kong_day(collection.at), total.units)
      }
      :cancelled => {}
    }
  }
}

// Parts that a clerk took back from a collected order. It has the same owner as that order.
pub data Return {
  quantity: Quantity,
  reason: Reason,
  refund: Dollars,
  is_written_off: Bool,
  note: Private<Remark>?,  // The office owns this.
  clerk_id: Text,
  at: Moment,
  replacement: Int? = none,  // The new order's number.
}

pub data Remark { text: Note }

// The order's number, and a place that counts on from the end of its history. So a return's
// leftover can have the same key.
pub type ReturnKey = (Int, Int)

pub data ReturnIndexes {
  order: store.Index<Int>,  // Its amounts are the parts that were taken back.
  at: store.Index<Moment>,
  refunded_on: store.Index<time.Date>,  // Its amounts are the cents that were refunded.
}

pub ReturnIndexes is store.Indexes<ReturnKey, Private<Return>> {
  fn add_keys(edit self, key: ReturnKey, stored: Private<Return>) {
    taken = stored.read_for_index(@order)
    @order.add_amount(key.0, taken.quantity)
    @at.add(taken.at)
    @refunded_on.add_amount(hong_kong_day(taken.at), taken.refund.units)
  }
}

// Parts that were set aside for an order, and were left in the collection box when it was cancelled
// or switched, or that were taken back and can be sold again. Each is one line in the tray.
pub data Leftover { item: Item, quantity: Quantity, at: Moment }

// The order's number, and the place of the step in its history, or of the return, that left the
// parts. So no key is used twice.
pub type LeftoverKey = (Int, Int)

// This owns each leftover. No account has it as an id, so only the office can open one.
pub const the_office = "office"

pub data LeftoverIndexes { part: store.Index<Text>, at: store.Index<Moment> }

pub LeftoverIndexes is store.Indexes<LeftoverKey, Private<Leftover>> {
  fn add_keys(edit self, _key: LeftoverKey, stored: Private<Leftover>) {
    leftover = stored.read_for_index(@part)
    @part.add(leftover.item.number)
    @at.add(leftover.at)
  }
}

pub type State {
  // By user id. Show these to others, and not email addresses.
  pub names: store.Table<Text, UserName> = store.Table(),

  // By the invited person's id: whoever sent their latest invitation, and each manager who has
  // raised its role since. An older release's invitations have no row.
  pub inviters: store.Table<Text, Set<Text>> = store.Table(),
  pub parts: store.Table<Text, Part, store.InMemory, PartIndexes> = store.Table(),  // by id
  pub stock: store.Table<Text, Count> = store.Table(),  // by part number
  pub fittings: store.Table<Text, Fitting> = store.Table(),  // by id
  pub layouts: store.Table<Text, Layout> = store.Table(),  // by id

  // By layout and fitting. The hand is for a flat that isn't mirrored.
  pub planned: store.Table<(Text, Text), Choice, store.InMemory, ChoiceIndexes> = store.Table(),
  pub blocks: store.Table<Text, Block> = store.Table(),  // by id
  pub exceptions: store.Table<ExceptionKey, Exception, store.InMemory, ExceptionIndexes> =
    store.Table(),

  // By user id.
  pub homes: store.Table<Text, Private<Home>, store.InMemory, HomeIndexes> = store.Table(),

  // By number.
  pub orders: store.Table<Int, Private<Order>, store.InMemory, OrderIndexes> = store.Table(),

  pub returns: store.Table<ReturnKey, Private<Return>, store.InMemory, ReturnIndexes> =
    store.Table(),

  // The tray "To put back".
  pub leftovers: store.Table<LeftoverKey, Private<Leftover>, store.InMemory, LeftoverIndexes> =
    store.Table(),
}

pub State is store.Tables

pub fn State.on_shelf(self, number: Str) -> Count { @stock.get(number) else 0 }

// Returns the orders' numbers, oldest first.
pub fn State.at_stage(self, stage: Stage) -> List<Int> {
  @orders.all_with_key(it => it.stage, stage.name).keys()
}

// This asks the index, since an order is private and a mail's job has no Caller to open it with.
pub fn State.is_at_stage(self, order_number: Int, stage: Stage) -> Bool {
  at_stage = @orders.all_with_key(it => it.stage, stage.name)
  at_stage.from(order_number).through(order_number).count() > 0
}

pub fn State.taken_back(self, order_number: Int) -> Int {
  @returns.sum_by(it => it.order, order_number)
}

pub fn State.item(self, choice: Choice) -> Item? {
  // The claims in matching.stet all rest on this function, so it has its own.
  claim if @parts.row(choice.part_id) is some(part) {
    match part.numbers {
      :single(number) => if choice.hand == :either { result?.number == number }
      :pair(pair) if choice.hand == :left => result?.number == pair.left
      :pair(pair) => if choice.hand == :right { result?.number == pair.right }
    }
  }

  claim if result is some(item) {
    item.hand == choice.hand and @parts.row(choice.part_id)?.listing == item.listing
  }

  (try @parts.get(choice.part_id)).item(choice.hand)
}

pub fn State.sells(self, number: Str) -> Bool {
  claim result == @is_listed(number)

  @parts.find(it => it.number, number) is not none
}

// Whether an item is the size, kind and hand that its number has today. A part's size can be
// edited, and a deleted part's number can be given to another.
pub fn State.is_current(self, item: Item) -> Bool {
  claim result == any id: Text {
    @parts.row(id) is some(part)
      and (part.kind, part.listing.size) == (item.kind, item.listing.size)
      and match part.numbers {
        :single(number) => (item.number, item.hand) == (number, :either)
        :pair(pair) => (item.number, item.hand) == (pair.left, :left)
          or (item.number, item.hand) == (pair.right, :right)
      }
  }

  (_, part) = @parts.find(it => it.number, item.number) else return false
  part.kind == item.kind and part.item(item.hand)?.fit() == item.fit()
}

pub fn State.has_leftover(self, number: Str) -> Bool {
  claim result or @has_no_leftover(number)

  @leftovers.count_by(it => it.part, number) > 0
}

pub fn State.uses_part(self, id: Str) -> Bool {
  @planned.count_by(it => it.part, id) > 0 or @exceptions.count_by(it => it.part, id) > 0
}

pub fn State.uses_fitting(self, id: Str) -> Bool {
  @planned.count_by(it => it.fitting, id) > 0 or @exceptions.count_by(it => it.fitting, id) > 0
}

pub fn State.uses_layout(self, id: Str) -> Bool {
  @blocks.all().values().any(block => block.runs.any((_, run) => run.layout_id == id))
}

pub const database = saved_state.Database<State>.new()

// Users sign in with an email address that they've shown is theirs. Their session is in a cookie.
pub const store_options: saved_state.Options = saved_state.Options {
  members: members.Options {
    token_transport: :cookie,
    names: :confirmed_emails,
    // So that a manager who leaves can be removed by another.
    top_role: Role.manager.rank(),
  },
}
