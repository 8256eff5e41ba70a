// What it means for the saved rows to agree with one another.
part of state

fn State.suits(self, choice: Choice, fitting_id: Str) -> Bool {
  @item(choice) is some(item) and @fittings.get(fitting_id)?.kind == item.kind
}

fn State.suits_exception(self, exception: Exception, fitting_id: Str) -> Bool {
  choice = exception.choice else return @fittings.has(fitting_id)
  @suits(choice, fitting_id)
}

fn State.suits_runs(self, block: Block) -> Bool {
  block.runs.all((_, run) => run.fits(block.outline) and @layouts.has(run.layout_id))
}

fn flat_of(key: ExceptionKey) -> Flat { Flat { block_id: key.0, floor: key.1, name: key.2 } }

fn State.has_room_for(self, home: Home) -> Bool {
  home.standing == :ended or matching.has_flat(self, home.flat)
}

fn State.has_flats_in_use(self, block_id: Str) -> Bool {
  @exceptions.all().under(block_id).keys().all(key => matching.has_flat(self, flat_of(key)))
    and @homes.all().values().all(stored => @has_room_for(inside(stored)))
}

fn State.lists_if_needed(self, number: Str) -> Bool {
  @sells(number) or (@on_shelf(number) == 0 and @orders.count_by(it => it.open_part, number) == 0)
}
