// Runs generated steps on the real server and on a plain model of NOTES.md's rules. The proofs
// would pass a server that refused too much, and this wouldn't. It's all about the kitchen window.
import calls { Edit, Seen }
import extra/data_table { Query }
import server/scenarios { TestClient, checkpoint, set_peer }
import ../share/building { Flat }
import ../share/catalogue { Dollars, Item }
import ../share/order_status { Reason, Stage }
import ./account { signed_in }
import ./cash_box
import ./counter
import ./flats { Renovation }
import ./leftovers
import ./orders { Quote, Ticket }
import ./parts
import ./returns
import ./helpers/estate { hoi_king, item_in, plan_window, renovate, resize }
import ./helpers/mailbox { mailed }
import ./helpers/moving { living_at, move_in, move_out }
import ./helpers/ordering { hand_over, keep_part, set_aside, switch_part, ticket_of }
import ./helpers/returning { taking }
import ./helpers/scenes { in_estate, restart }
import ./helpers/stock { lines_to_put_back, on_shelf }

table Handle  | number: Str | opposite: Str {
  short_left  | "WH-120-L"  | "WH-120-R"
  short_right | "WH-120-R"  | "WH-120-L"
  long_left   | "WH-150-L"  | "WH-150-R"
  long_right  | "WH-150-R"  | "WH-150-L"
}

// The sample has the short handles at 120 mm, and the long ones at 150 mm.
table Length | text: Str {
  short      | "120 mm"
  long       | "150 mm"
  blank      | ""
}

// A part's number and size.
type Sized = (Text, Text)

fn part_id(number: Str) -> Str {
  if number.contains("120") { "handle" } else { "long_handle" }
}

fn price_of(part: Sized) -> Dollars {
  if part.0.contains("120") { 48 } else { 76 }
}

// Ann's flat is as drawn, and Bo's is mirrored. The office takes orders at the counter for Bo's.
type Person = ann | bo | office
type Resident = Person where it != :office

type Few = Int where 1 <= it <= 3
type Slot = Int where 0 <= it <= 3  // Which order or line, counting back from the newest.

// What a return's form says is really fitted.
type Finding = nothing | no_part | part(Handle)

data Comeback {
  quantity: Few,
  reason: Reason,
  finding: Finding = :nothing,
  is_exchange: Bool = false,
}

type Action =
  | order(Person, Few)
  | set_aside(Slot)
  | hand_over(Slot)
  | cancel(Person, Slot)
  | switch_part(Person, Slot)
  | keep_part(Person, Slot)
  | take_back(Slot, Comeback)
  | put_back(Person, Slot)
  | write_off(Person, Slot)
  | plan(Handle?)
  | resize(Handle, Length)
  | renovate(Resident, Handle?)
  | restore(Resident)
  | count(Handle, Few)
  | move(Resident)
  | restart

type Actions = List<Action> where it.size <= 24

fn flat_of(person: Person) -> Flat {
  hoi_king(12, if person == :ann { "A" } else { "B" })
}

// ## The model

data Slip {
  customer: Person,
  part: Sized,
  quantity: Int,
  stage: Stage = :placed,
  declined: List<Sized?> = [],  // The part in the latest decision, if that was to keep the old one.
  returned: List<Int> = [],     // Each return's quantity.
  is_owed_mail: Bool = false,
}

data Model {
  tray: List<(Int, Sized, Int)> = [],  // Each line's order, part and quantity, oldest first.
  slips: List<Slip> = [],
  shelf: Map<Text, Int> =
    Map.of(Handle.all, it => (Text(it.number), if it.number.contains("120") { 12 } else { 6 })),
  lengths: Map<Text, Length> =
    Map.of([("handle", Length.short), ("long_handle", Length.long)], it => (Text(it.0), it.1)),
  planned: Handle? = :short_left,
  exceptions: Map<Text, Handle?> = Map(),  // by the flat's name
  gone: Set<Person> = Set(),
}

fn Model.fitted(self, person: Person) -> Sized? {
  number = try @fitted_number(person)
  (number, Text((try @lengths.get(part_id(number))).text))
}

fn Model.fitted_number(self, person: Person) -> Text? {
  if @exceptions.get(flat_of(person).name) is some(own) { return Text((try own).number) }
  drawn = try @planned
  Text(if person == :ann { drawn.number } else { drawn.opposite })
}

fn Model.is_sold(self, part: Sized) -> Bool { @lengths.get(part_id(part.0))?.text == part.1 }

fn Model.is_corrected(self, slip: Slip) -> Bool {
  slip.stage is :placed | :ready and @fitted(slip.customer) != slip.part
}

fn Model.index(self, slot: Slot) -> Int { (@slips.size - 1 - slot).floor_mod(@slips.size) }

// A return goes for a collected order if there is one.
fn Model.return_index(self, slot: Slot) -> Int {
  var collected = List<Int>()
  for at, slip in reverse @slips {
    if slip.stage == :collected { collected.push(at) }
  }

  if collected.is_empty() { @index(slot) } else { collected[slot % collected.size] }
}

fn Model.line_index(self, slot: Slot) -> Int? {
  if @tray.is_empty() { none } else { (@tray.size - 1 - slot).floor_mod(@tray.size) }
}

fn Model.leave_parts(edit self, slot: Slot, slip: Slip) {
  if slip.stage == :ready { @tray.push((1001 + @index(slot), slip.part, slip.quantity)) }
}

// Returns whether the action is allowed.
fn Model.apply(edit self, action: Action) -> Bool {
  match action {
    :order(customer, quantity) => {
      if @gone.has(customer) { return false }
      @slips.push(Slip { customer, part: @fitted(customer) else return false, quantity })
    }
    :set_aside(slot)
        | :hand_over(slot)
        | :cancel(_, slot)
        | :switch_part(_, slot)
        | :keep_part(_, slot) => {
      at = @index(slot)
      @slips[at] = @moved_on(copy @slips[at], action) else return false
    }
    :take_back(slot, comeback) => {
      self = @taken_back(@return_index(slot), comeback) else return false
    }
    :put_back(by, slot) => {
      if by != :office { return false }
      at = @line_index(slot) else return false
      if not @is_sold(@tray[at].1) { return false }
      (_, part, quantity) = @tray.remove(at)
      @shelf.get_or_insert(part.0, 0) += quantity
    }
    :write_off(by, slot) => {
      at = @line_index(slot) else return false
      if by != :office or @is_sold(@tray[at].1) { return false }
      _ = @tray.remove(at)
    }
    :plan(handle) => @planned = handle
    :resize(handle, length) => @lengths[part_id(handle.number)] = length
    :renovate(resident, handle) => @exceptions[flat_of(resident).name] = handle
    :restore(resident) => _ = @exceptions.swap_remove(flat_of(resident).name)
    :count(handle, count) => @shelf[handle.number] = count
    :move(resident) => if @gone.has(resident) {
      _ = @gone.swap_remove(resident)
    } else {
      @gone.add(resident)
    }
    :restart => {}
  }

  true
}

// Returns none if any piece of the return is refused.
fn Model.taken_back(self, at: Int, comeback: Comeback) -> Model? {
  Comeback { quantity, reason, finding, is_exchange } = comeback
  slip = @slips[at]
  if slip.stage != :collected or slip.returned.sum() + quantity > slip.quantity { return none }
  if finding != :nothing and reason != :didnt_fit { return none }
  var next = copy self
  next.slips[at].returned.push(quantity)
  if reason != :faulty { next.tray.push((1001 + at, slip.part, quantity)) }
  if finding != :nothing {
    next.exceptions[flat_of(slip.customer).name] = finding.handle()
  }

  if is_exchange {
    part = try next.fitted(slip.customer)
    if reason == :not_needed or @gone.has(slip.customer) { return none }
    if reason == :didnt_fit and part == slip.part { return none }
    next.slips.push(Slip { customer: slip.customer, part, quantity })
  }

  next
}

fn Finding.handle(self) -> Handle? {
  if self is :part(handle) { handle } else { none }
}

fn Model.moved_on(edit self, slip: Slip, action: Action) -> Slip? {
  may_decide = not @gone.has(slip.customer)
  match action {
    :set_aside(_)
        if slip.stage == :placed and (@shelf.get(slip.part.0) else 0) >= slip.quantity => {
      @shelf.get_or_insert(slip.part.0, 0) -= slip.quantity
      Slip { ..slip, stage: :ready }
    }
    :hand_over(_) if slip.stage == :ready => Slip { ..slip, stage: :collected }
    :cancel(by, slot)
        if slip.stage is :placed | :ready and (by == slip.customer or by == :office) => {
      @leave_parts(slot, slip)
      Slip { ..slip, stage: :cancelled }
    }
    :switch_part(by, slot) if by == slip.customer and may_decide and @is_corrected(slip) => {
      part = try @fitted(by)
      @leave_parts(slot, slip)
      Slip { ..slip, part, stage: :placed, declined: [] }
    }
    :keep_part(by, _) if by == slip.customer and may_decide => {
      if @is_corrected(slip) { Slip { ..slip, declined: [@fitted(by)] } } else { slip }
    }
    else => none
  }
}

// A resident is owed a mail when their flat's part changes, for as long as they have that to
// decide.
fn Model.note_mail(edit self, earlier: Model) {
  for at, was in earlier.slips {
    (slip, fitted) = (copy @slips[at], @fitted(was.customer))
    @slips[at].is_owed_mail = (was.is_owed_mail or fitted != earlier.fitted(was.customer))
      and slip.customer != :office
      and not @gone.has(slip.customer)
      and @is_corrected(slip)
      and not slip.declined.has(fitted)
  }
}

fn Model.mail_for(self, resident: Person) -> List<Text> {
  offered = @fitted(resident).map(it => in_mail(it)) else "no part for this fitting"
  var owed = List<Text>()
  for at, slip in @slips {
    if slip.is_owed_mail and slip.customer == resident {
      owed.push("{1001 + at}: {in_mail(slip.part)} -> {offered}")
    }
  }

  owed
}

fn in_mail(part: Sized) -> Text {
  if part.1 == "" { "{part.0}, no size given" } else { "{part.0}, {part.1}" }
}

// ## The server

// Makes the action's call, from an up-to-date screen. The model is as it was before the action.
fn send(clients: [TestClient], model: Model, action: Action) -> Bool {
  office = clients[Int(Person.office)]
  reply = match action {
    :order(by, quantity) => {
      // With no part to order, they ask for another fitting's.
      item = item_in(office, flat_of(by), "kitchen_window")
        else (item_in(office, flat_of(by), "main_window") else panic("it's in the sample"))
      seen = Seen.of(Quote { flat: flat_of(by), fitting_id: "kitchen_window", item })
      clients[Int(by)].post_call(
        if by == :office {
          Server.counter.place(seen, "Mrs Ho", quantity)
        } else {
          Server.orders.place(seen, quantity)
        }
      )
    }
    :set_aside(slot) =>
      office.post_call(Server.counter.set_aside(ticket(clients, model, :office, slot)))
    :hand_over(slot) =>
      office.post_call(Server.counter.hand_over(ticket(clients, model, :office, slot)))
    :cancel(:office, slot) =>
      office.post_call(Server.counter.cancel(ticket(clients, model, :office, slot), "Faulty"))
    :cancel(by, slot) =>
      clients[Int(by)].post_call(Server.orders.cancel(ticket(clients, model, by, slot)))
    :switch_part(by, slot) =>
      clients[Int(by)].post_call(Server.orders.switch_part(ticket(clients, model, by, slot)))
    :keep_part(by, slot) =>
      clients[Int(by)].post_call(Server.orders.keep_part(ticket(clients, model, by, slot)))
    :take_back(slot, comeback) => {
      Comeback { quantity, reason, finding, is_exchange } = comeback
      fitted = if finding == :nothing { none } else { some(renovation(finding.handle())) }
      filled = returns.Slip { quantity, reason, fitted, is_exchange }
      office.post_call(taking(office, 1001 + model.return_index(slot), filled))
    }
    :put_back(by, slot) | :write_off(by, slot) => {
      // With nothing in the tray, they try the line that the first ready order would leave.
      line = model.line_index(slot).map(at => copy lines_to_put_back(office)[at])
      (number, place) = (line?.order_number else 1003, line?.place else 2)
      clients[Int(by)].post_call(
        if action is :put_back(_, _) {
          Server.leftovers.put_back(number, place)
        } else {
          Server.leftovers.write_off(number, place)
        }
      )
    }
    else => {
      change_records(clients, model, action)
      return true
    }
  }

  expect reply.status() < 500
  reply.status() < 300
}

// Someone who may not see an order uses the office's view of it.
fn ticket(clients: [TestClient], model: Model, by: Person, slot: Slot) -> Seen<Ticket> {
  at = model.index(slot)
  ticket_of(
    clients[Int(if model.slips[at].customer == by { by } else { Person.office })],
    1001 + at,
  )
}

fn number_of(handle: Handle?) -> Text? { Text((try handle).number) }

fn renovation(handle: Handle?) -> Renovation {
  Renovation { number: number_of(handle), note: "Renovated" }
}

fn change_records(clients: [TestClient], model: Model, action: Action) {
  office = clients[Int(Person.office)]
  match action {
    :plan(handle) => plan_window(office, number_of(model.planned), number_of(handle))
    :resize(handle, length) => resize(office, part_id(handle.number), length.text)
    :renovate(resident, handle) => {
      flat = flat_of(resident)
      change =
        Edit.of(model.exceptions.get(flat.name).map(it => renovation(it)), some(renovation(handle)))
      _ = office.send(Server.flats.set_exception(flat, "kitchen_window", change))
    }
    :restore(resident) => if model.exceptions.get(flat_of(resident).name) is some(handle) {
      office.send(
        Server.flats.remove_exception(
          flat_of(resident),
          "kitchen_window",
          Seen.of(renovation(handle)),
        )
      )
    }
    :count(handle, count) => {
      _ = office.send(
        Server.parts.count(handle.number, Edit.of(on_shelf(office, handle.number), count))
      )
    }
    :move(resident) if model.gone.has(resident) =>
      move_in(clients[Int(resident)], resident.name, flat_of(resident))
    :move(resident) => move_out(office, resident.name)
    else => restart()
  }
}

fn sized(item: Item) -> Sized { (item.number, item.listing.size) }

fn expect_to_agree(clients: [TestClient], model: Model) {
  office = clients[Int(Person.office)]
  for number, count in model.shelf { expect on_shelf(office, number) == count }
  lines = lines_to_put_back(office)
  expect lines.map(it => (it.order_number, sized(it.item), it.quantity)) == model.tray
  expect lines.map(it => it.may_put_back) == model.tray.map(it => model.is_sold(it.1))
  expect office.send(Server.counter.list(:everything, Query {})).total == model.slips.size
  for person in [Person.ann, Person.bo] {
    expect item_in(office, flat_of(person), "kitchen_window").map(it => sized(it))
      == model.fitted(person)
  }

  money = office.send(Server.cash_box.takings(none))
  collected = model.slips.filter(it => it.stage == :collected)
  expect money.taken == collected.sum(it => price_of(it.part) * it.quantity)
  expect money.refunded == collected.sum(it => price_of(it.part) * it.returned.sum())
  for at, slip in model.slips {
    shown = clients[Int(slip.customer)].send(Server.orders.one(1001 + at))
    expect (sized(shown.ticket.item), shown.quantity, shown.ticket.stage)
      == (slip.part, slip.quantity, slip.stage)
    returned = clients[Int(slip.customer)].send(Server.orders.returns(1001 + at))
    expect returned.map(it => (it.quantity, it.refund))
      == slip.returned.map(quantity => (quantity, price_of(slip.part) * quantity))
    expect (shown.ticket.correction is not none)
      == (model.is_corrected(slip) and not model.gone.has(slip.customer))
    if shown.ticket.correction is some(correction) {
      expect correction.item.map(it => sized(it)) == model.fitted(slip.customer)
      expect correction.is_declined == slip.declined.has(model.fitted(slip.customer))
    }
  }
}

fn expect_mail(edit model: Model) {
  since = checkpoint()
  set_peer("smtp", :ok, optional: true)
  (to_ann, to_bo) = (model.mail_for(:ann), model.mail_for(:bo))
  expect mailed(since) == (to_ann + to_bo).sorted()
  expect mailed(since, "MAIL ann@example.com") == to_ann
  for edit slip in model.slips { slip.is_owed_mail = false }
}

// Each run starts with an order of each kind, one of them ready, so that few steps are wasted.
// The mail relay is down for `outage` steps at a time.
fn compare(actions: [Action], outage: Few = 1) {
  opening: List<Action> = [:order(:ann, 2), :order(:office, 1), :order(:bo, 3), :set_aside(0)]
  in_estate(() => {
    clients = [living_at("ann", flat_of(:ann)), living_at("bo", flat_of(:bo)), signed_in("admin")]
    var model = Model {}
    steps = opening + actions
    for at, action in steps {
      set_peer("smtp", :down, optional: true)
      (is_accepted, earlier) = (send(clients, model, action), copy model)
      expect is_accepted == model.apply(action)
      expect_to_agree(clients, model)
      model.note_mail(earlier)

      // If someone left and came back in one outage, their mail could fairly be sent or dropped.
      if at % outage == 0 or at == steps.size - 1 or action is :move(_) { expect_mail(edit model) }
    }
  })
}

test "the server agrees with a plain model of orders, corrections, their mail and the shelf" (
  actions: Actions,
  outage: Few,
) with scenarios {
  set_time_limit(5m)
  compare(actions, outage: outage)
}

test "it agrees when a declined correction is undone, made again and then accepted" with scenarios {
  compare([
    :plan(:long_left), :keep_part(:bo, 0), :plan(:short_left), :plan(:long_left), :move(:bo),
    :switch_part(:bo, 0), :move(:bo), :switch_part(:bo, 0), :count(:long_right, 2), :set_aside(0),
    :count(:long_right, 3), :set_aside(0), :renovate(:bo, none), :keep_part(:office, 1), :restart,
    :restore(:bo), :hand_over(0), :cancel(:bo, 0),
  ])
}

test "it agrees when a newer order's parts reach the tray first, and each is put back once"
    with scenarios {
  compare([
    :set_aside(2), :cancel(:bo, 0), :plan(:long_left), :switch_part(:ann, 2), :set_aside(2),
    :cancel(:office, 2), :cancel(:office, 1), :count(:short_right, 1), :restart, :put_back(:bo, 2),
    :put_back(:office, 1), :put_back(:office, 1), :put_back(:office, 0), :put_back(:office, 0),
  ])
}

test "it agrees when sizes change under orders, and under corrections that were declined"
    with scenarios {
  compare([
    :resize(:short_left, :long), :keep_part(:bo, 0), :resize(:short_left, :short),
    :resize(:short_left, :long), :resize(:short_left, :blank), :switch_part(:bo, 0),
    :switch_part(:ann, 1), :switch_part(:office, 1), :put_back(:office, 0), :plan(:long_left),
    :keep_part(:ann, 2), :resize(:long_left, :short), :resize(:long_left, :long), :move(:bo),
    :keep_part(:bo, 0),
  ])
}

test "it agrees when sizes change under the tray's lines, and change back" with scenarios {
  compare([
    :set_aside(2), :cancel(:bo, 0), :cancel(:ann, 2), :write_off(:office, 0),
    :resize(:short_left, :long), :put_back(:office, 0), :write_off(:ann, 0), :write_off(:office, 0),
    :restart, :resize(:short_left, :short), :write_off(:office, 0), :put_back(:office, 0),
    :write_off(:office, 0),
  ])
}

// These leave Bo's order in slot 0, the counter's in slot 1 and Ann's in slot 2.
const collecting_all: List<Action> = [
  :hand_over(0), :set_aside(1), :hand_over(1), :set_aside(2), :hand_over(2),
]

type Comebacks = List<(Action, Slot, Comeback)> where it.size <= 10

test "it agrees when every other step is a return" (steps: Comebacks) with scenarios {
  set_time_limit(5m)
  mixed = steps.flat_map(((action, slot, comeback)) => [action, :take_back(slot, comeback)])
  compare(collecting_all + mixed)
}

test "it agrees when a replacement is corrected, collected and exchanged in its turn"
    with scenarios {
  exchange = Comeback { quantity: 1, reason: :didnt_fit, is_exchange: true }
  compare(
    collecting_all + [
      :take_back(0, exchange),
      :take_back(0, Comeback { ..exchange, finding: :part(:long_left) }),
      :renovate(:bo, :long_right),
      :switch_part(:bo, 0),
      :set_aside(0),
      :hand_over(0),
      :take_back(0, exchange),
      :resize(:long_left, :short),
      :take_back(0, exchange),
      :move(:bo),
      :take_back(1, exchange),
      :take_back(2, exchange),
      :put_back(:office, 1),
      :restart,
      :take_back(1, Comeback { quantity: 3, reason: :faulty }),
      :take_back(1, Comeback { quantity: 2, reason: :didnt_fit, finding: :no_part }),
    ]
  )
}
