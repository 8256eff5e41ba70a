// The checks that the saved rows agree with one another. A reference can be broken from either end.
// A row that changes is checked by itself. When something is taken away, which is rare, so is every
// row that might refer to it.
part of state

fn plans_suit(before: State, after: State) -> Bool {
  claim if result and is_one_change(before, after) {
    every key: (Text, Text) {
      if after.planned.row(key) is some(choice) and before.planned.row(key) != choice {
        after.is_valid_plan(key, choice)
      }
    }
  }

  after.planned.all_changes(before.planned, (key, _, now) => {
    choice = now else return true
    after.suits_plan(key, choice)
  })
}

fn exceptions_suit(before: State, after: State) -> Bool {
  claim if result and is_one_change(before, after) {
    every key: ExceptionKey {
      if after.exceptions.row(key) is some(exception) and before.exceptions.row(key) != exception {
        after.is_valid_exception(key, exception)
      }
    }
  }

  after.exceptions.all_changes(before.exceptions, (key, _, now) => {
    exception = now else return true
    after.suits_exception(key, exception)
  })
}

fn used_rows_stay(before: State, after: State) -> Bool {
  claim if result and is_one_change(before, after) {
    every key: (Text, Text) {
      if after.planned.row(key) is some(choice) and before.is_valid_plan(key, choice) {
        after.is_valid_plan(key, choice)
      }
    }
  }

  claim if result and is_one_change(before, after) {
    every key: ExceptionKey {
      if after.exceptions.row(key) is some(exception)
          and before.is_valid_exception(key, exception) {
        after.is_valid_exception(key, exception)
      }
    }
  }

  fittings_stay = after.fittings.all_changes(before.fittings, (_, was, now) => {
    was is none or was?.kind == now?.kind
  })

  if parts_stay(before, after) and fittings_stay and layouts_stay(before, after) { return true }
  after.planned.all().to_list().all(((key, choice)) => after.suits_plan(key, choice))
    and after.exceptions.all()
      .to_list()
      .all(((key, exception)) => after.suits_exception(key, exception))
}

fn runs_fit(before: State, after: State) -> Bool {
  claim if result and is_one_change(before, after) and before.runs_are_valid() {
    after.runs_are_valid()
  }

  blocks_stay = after.blocks.all_changes(before.blocks, (_, _, _) => false)
  if blocks_stay and layouts_stay(before, after) { return true }
  after.blocks.all().values().all(block => after.suits_runs(block))
}

fn flats_exist(before: State, after: State) -> Bool {
  claim if result and is_one_change(before, after) and before.renovated_flats_exist() {
    after.renovated_flats_exist()
  }

  claim if result and is_one_change(before, after) and before.homes_exist() { after.homes_exist() }

  outlines_stay = after.blocks.all_changes(before.blocks, (_, was, now) => {
    was is none or was?.outline == now?.outline
  })

  if not outlines_stay {
    return after.exceptions.all().keys().all(key => matching.has_flat(after, flat_of(key)))
      and after.homes.all().values().all(stored => after.has_room_for(stored))
  }

  for_exceptions = after.exceptions.all_changes(before.exceptions, (key, _, now) => {
    now is none or matching.has_flat(after, flat_of(key))
  })

  for_homes = after.homes.all_changes(before.homes, (_, _, now) => {
    stored = now else return true
    after.has_room_for(stored)
  })

  for_exceptions and for_homes
}

fn parts_are_listed(before: State, after: State) -> Bool {
  claim if result and is_one_change(before, after) { drops_no_needed_part(before, after) }

  none_is_dropped = parts_stay(before, after)
    or before.parts.all().values().all(part => match part.numbers {
      :single(number) => after.lists_if_needed(number)
      :pair(pair) => after.lists_if_needed(pair.left) and after.lists_if_needed(pair.right)
    })

  for_stock = after.stock.all_changes(before.stock, (number, _, _) => after.lists_if_needed(number))

  for_orders = after.orders.all_changes(before.orders, (_, _, now) => {
    stored = now else return true
    after.lists_if_needed(inside(stored).item.number)
  })

  for_leftovers = after.leftovers.all_changes(before.leftovers, (_, _, now) => {
    stored = now else return true
    after.lists_if_needed(inside(stored).item.number)
  })

  none_is_dropped and for_stock and for_orders and for_leftovers
}

// ## Whether anything has been taken away

inline fn parts_stay(before: State, after: State) -> Bool {
  after.parts.all_changes(before.parts, (_, was, now) => {
    was is none or (was?.kind == now?.kind and was?.numbers == now?.numbers)
  })
}

inline fn layouts_stay(before: State, after: State) -> Bool {
  after.layouts.all_changes(before.layouts, (_, _, now) => now is not none)
}

// ## One row

fn State.suits(self, choice: Choice, fitting_id: Str) -> Bool {
  claim result == @is_right_kind(choice, fitting_id)

  @item(choice) is some(item) and @fittings.get(fitting_id)?.kind == item.kind
}

fn State.suits_plan(self, key: (Text, Text), choice: Choice) -> Bool {
  @layouts.has(key.0) and @suits(choice, key.1)
}

fn State.suits_exception(self, key: ExceptionKey, exception: Exception) -> Bool {
  choice = exception.choice else return @fittings.has(key.3)
  @suits(choice, key.3)
}

fn State.suits_runs(self, block: Block) -> Bool {
  block.runs.all((_, run) => run.fits(block.outline) and @layouts.has(run.layout_id))
}

fn flat_of(key: ExceptionKey) -> Flat { Flat { block_id: key.0, floor: key.1, name: key.2 } }

// A proof can't follow this if it reads the row through a helper.
inline fn State.has_room_for(self, stored: Private<Home>) -> Bool {
  home = stored.read(private_rows.read_as(stored.owner)) else return false
  home.standing == :ended or matching.has_flat(self, home.flat)
}

fn State.lists_if_needed(self, number: Str) -> Bool {
  claim if result { @is_listed(number) or @is_unneeded(number) }

  @sells(number)
    or (@on_shelf(number) == 0
      and @orders.count_by(it => it.open_part, number) == 0
      and not @has_leftover(number))
}
