// What's true of all the saved rows. The checks in references.stet usually look only at the rows
// that a change touches, and this proves that they miss nothing.
part of state

spec fn State.is_valid(self) -> Bool {
  @choices_are_valid() and @runs_are_valid() and @renovated_flats_exist() and @homes_exist()
}

pub proof fn new_state_is_valid() { claim State {}.is_valid() }

spec fn State.choices_are_valid(self) -> Bool {
  (every key: (Text, Text) {
    if @planned.row(key) is some(choice) { @is_valid_plan(key, choice) }
  })
    and every key: ExceptionKey {
      if @exceptions.row(key) is some(exception) { @is_valid_exception(key, exception) }
    }
}

spec fn State.is_valid_plan(self, key: (Text, Text), choice: Choice) -> Bool {
  @layouts.row(key.0) is not none and @is_right_kind(choice, key.1)
}

spec fn State.is_valid_exception(self, key: ExceptionKey, exception: Exception) -> Bool {
  @fittings.row(key.3) is not none
    and if exception.choice is some(choice) { @is_right_kind(choice, key.3) }
}

// The part exists, suits the fitting and comes in that hand.
spec fn State.is_right_kind(self, choice: Choice, fitting_id: Str) -> Bool {
  @parts.row(choice.part_id) is some(part)
    and @fittings.row(fitting_id)?.kind == part.kind
    and (part.numbers is :single(_)) == (choice.hand == :either)
}

spec fn State.runs_are_valid(self) -> Bool {
  every id: Text {
    if @blocks.row(id) is some(block) {
      every _, run in block.runs {
        run.fits(block.outline) and @layouts.row(run.layout_id) is not none
      }
    }
  }
}

spec fn State.renovated_flats_exist(self) -> Bool {
  every key: ExceptionKey {
    if @exceptions.row(key) is not none { @is_flat(key.0, key.1, key.2) }
  }
}

spec fn State.homes_exist(self) -> Bool {
  every id: Text {
    if @homes.row(id) is some(stored) { @is_valid_home(stored) }
  }
}

spec fn State.is_valid_home(self, stored: Private<Home>) -> Bool {
  contents_of(stored) is some(home)
    and (home.standing == :ended or @is_flat(home.flat.block_id, home.flat.floor, home.flat.name))
}

spec fn State.is_flat(self, block_id: Text, floor: Int, name: Text) -> Bool {
  @blocks.row(block_id) is some(block) and block.outline.has_flat(floor, name)
}

spec fn drops_no_needed_part(before: State, after: State) -> Bool {
  every number: Text {
    if before.is_listed(number) { after.is_listed(number) or after.is_unneeded(number) }
  }
}

spec fn State.is_unneeded(self, number: Text) -> Bool {
  (@stock.row(number) else 0) == 0 and @has_no_leftover(number) and every key: Int {
    if @orders.row(key) is some(stored) and inside(stored).item.number == number {
      inside(stored).stage is :collected | :cancelled
    }
  }
}

spec fn State.has_no_leftover(self, number: Text) -> Bool {
  every key: LeftoverKey {
    if @leftovers.row(key) is some(stored) { inside(stored).item.number != number }
  }
}

spec fn State.is_listed(self, number: Text) -> Bool {
  any id: Text {
    @parts.row(id) is some(part) and has_number(part.numbers, number)
  }
}

spec fn has_number(numbers: Numbers, number: Text) -> Bool {
  match numbers {
    :single(only) => only == number
    :pair(pair) => pair.left == number or pair.right == number
  }
}

// `all_changes` can only compare a table with an earlier copy of itself.
pub spec fn is_one_change(before: State, after: State) -> Bool {
  after.parts.has_same_origin(before.parts)
    and after.stock.has_same_origin(before.stock)
    and after.fittings.has_same_origin(before.fittings)
    and after.layouts.has_same_origin(before.layouts)
    and after.planned.has_same_origin(before.planned)
    and after.blocks.has_same_origin(before.blocks)
    and after.exceptions.has_same_origin(before.exceptions)
    and after.homes.has_same_origin(before.homes)
    and after.orders.has_same_origin(before.orders)
    and after.leftovers.has_same_origin(before.leftovers)
}

// These let a claim look inside a private row.
pub spec fn saved_home(stored: Private<Home>) -> Home? { contents_of(stored) }
pub spec fn saved_order(stored: Private<Order>) -> Order? { contents_of(stored) }
pub spec fn saved_return(stored: Private<Return>) -> Return? { contents_of(stored) }
pub spec fn saved_leftover(stored: Private<Leftover>) -> Leftover? { contents_of(stored) }
