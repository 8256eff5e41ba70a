// The rules that every change has to keep. state.tests breaks each one on purpose.
part of state

pub State is saved_state.Stored {
  keeps_members = true
  keeps_jobs = true
  staff_role = Role.clerk.rank()  // The lowest rank for an export that takes `Staff`.

  fn add_to_change(before: State, edit after: State, edit tx: saved_state.Tx) {
    correction_mail.queue(before, after, edit tx)
  }

  // This runs after every change, whichever mutation, job or sign-up made it. If a rule is broken,
  // nothing is saved, and each `proved require` shows that no mutation breaks that one.
  //
  // They have to stay in one body. Here a `proved require` is proved of each mutation, but in a
  // helper, even an inline one, it would have to hold for any two States at all.
  fn rules(before: State, after: State, edit tx: saved_state.Tx) {
    // A new table won't compile until it's listed here.
    State {
      names,
      inviters,
      parts,
      stock: _,
      fittings,
      layouts,
      planned,
      blocks,
      exceptions,
      homes,
      orders,
      returns,
      leftovers,
    } = after

    is_staff = tx.role >= Role.clerk.rank()
    is_manager = tx.role >= Role.manager.rank()

    // ## Accounts

    only_own_name = names.all_changes(before.names, (member_id, _, _) => member_id == tx.user_id)
    tx.guard_rule("only staff can set someone else's name", only_own_name or is_staff)

    office_invites = inviters.all_changes(before.inviters, (_, _, _) => is_staff)
    tx.guard_rule("only the office changes who invited someone", office_invites)

    // ## The estate's records

    by_manager = parts.all_changes(before.parts, (_, _, _) => is_manager)
      and fittings.all_changes(before.fittings, (_, _, _) => is_manager)
      and layouts.all_changes(before.layouts, (_, _, _) => is_manager)
      and planned.all_changes(before.planned, (_, _, _) => is_manager)
      and blocks.all_changes(before.blocks, (_, _, _) => is_manager)
    kept_by_manager = tx.keeps_rule("only a manager changes the estate's records", by_manager)
    proved require kept_by_manager

    by_staff = exceptions.all_changes(before.exceptions, (_, _, _) => is_staff)
    kept_by_staff = tx.keeps_rule("only the office changes an exception", by_staff)
    proved require kept_by_staff

    parts_are_fixed = parts.all_changes(before.parts, (_, old_part, new_part) => {
      (some(was), some(now)) = (old_part, new_part) else return true
      was.kind == now.kind and was.numbers == now.numbers
    })

    kept_parts_are_fixed = tx.keeps_rule("a part's kind and numbers never change", parts_are_fixed)
    proved require kept_parts_are_fixed

    // ## Homes

    only_asks = homes.all_changes(before.homes, (id, _, new_home) => {
      is_staff
        or (id == tx.user_id and new_home is some(home) and inside(home).standing == :waiting)
    })

    kept_only_asks = tx.keeps_rule("only the office confirms where someone lives", only_asks)
    proved require kept_only_asks

    stays_put = is_staff
      or homes.all_old_rows(
        before.homes,
        was => was.owner != tx.user_id or inside(was).standing != :confirmed,
      )
    kept_stays_put = tx.keeps_rule("a confirmed resident can't move by themselves", stays_put)
    proved require kept_stays_put

    // Its owner is who may read it.
    own_home = homes.all_changes(before.homes, (id, _, now) => now is none or now?.owner == id)
    kept_own_home = tx.keeps_rule("a home belongs to its resident", own_home)
    proved require kept_own_home

    // ## Orders (order_rules.stet)

    own_flat = orders.all_changes(
      before.orders,
      (_, was, now) => is_for_own_flat(before, tx.user_id, is_staff, was, now),
    )
    kept_own_flat = tx.keeps_rule("a resident orders only for their own flat", own_flat)
    proved require kept_own_flat

    within_limit =
      orders.all_changes(before.orders, (_, was, now) => is_within_limit(after, tx.now, was, now))
    tx.guard_rule(
      "an account places a limited number of orders a day",
      within_limit,
      message: "You've placed too many orders today, so this one wasn't taken. Please ask at the counter.",
    )

    own_orders = orders.all_old_rows(before.orders, was => is_staff or was.owner == tx.user_id)
    kept_own_orders = tx.keeps_rule("a resident changes only their own orders", own_orders)
    proved require kept_own_orders

    fitted_part = orders.all_changes(
      before.orders,
      (_, was, now) => is_for_fitted_part(before, after, was, now),
    )
    kept_fitted_part = tx.keeps_rule("an order gets the part that the records give", fitted_part)
    proved require kept_fitted_part

    never_silently = orders.all_changes(
      before.orders,
      (_, was, now) => changes_part_openly(tx.user_id, is_staff, was, now),
    )
    kept_never_silently = tx.keeps_rule("an order's part never changes silently", never_silently)
    proved require kept_never_silently

    past_stays = orders.all_changes(before.orders, (_, was, now) => keeps_its_past(was, now))
    kept_past_stays = tx.keeps_rule("an order's past is never rewritten", past_stays)
    proved require kept_past_stays

    in_turn = orders.all_changes(before.orders, (_, was, now) => takes_named_step(was, now))
    kept_in_turn = tx.keeps_rule("an order takes the step that its history names", in_turn)
    proved require kept_in_turn

    signed = orders.all_changes(before.orders, (_, _, now) => is_signed(tx.user_id, tx.now, now))
    kept_signed = tx.keeps_rule("an order's history says who took each step, and when", signed)
    proved require kept_signed

    office_fills = is_staff
      or orders.all_new_values(
        before.orders,
        stored => inside(stored).stage,
        stage => stage is :placed | :cancelled,
      )
    kept_office_fills =
      tx.keeps_rule("only the office marks an order ready or collected", office_fills)
    proved require kept_office_fills

    explained = orders.all_changes(before.orders, (_, _, now) => is_explained(tx.user_id, now))
    kept_explained = tx.keeps_rule("whoever cancels another's order gives a reason", explained)
    proved require kept_explained

    customer_decides = orders.all_changes(
      before.orders,
      (_, _, now) => is_decided_by_customer(before, tx.user_id, is_staff, now),
    )
    kept_customer_decides = tx.keeps_rule(
      "only a resident who still lives in the flat switches or keeps their part",
      customer_decides,
    )
    proved require kept_customer_decides

    declines_fitted =
      orders.all_changes(before.orders, (_, _, now) => declines_fitted_part(before, now))
    kept_declines_fitted =
      tx.keeps_rule("only the part that the records give can be declined", declines_fitted)
    proved require kept_declines_fitted

    // ## Returns (return_rules.stet)

    returns_stay = returns.all_old_rows(before.returns, _ => false)
    kept_returns_stay = tx.keeps_rule("a return is never edited or deleted", returns_stay)
    proved require kept_returns_stay

    office_takes_back = returns.all_changes(
      before.returns,
      (_, _, now) => is_staff and is_signed_return(tx.user_id, tx.now, now),
    )
    kept_office_takes_back =
      tx.keeps_rule("only the office takes parts back, and says who and when", office_takes_back)
    proved require kept_office_takes_back

    in_time = returns.all_changes(
      before.returns,
      (key, _, _) => may_come_back(before, is_manager, tx.now, key),
    )
    kept_in_time =
      tx.keeps_rule("only collected parts come back, and to a clerk for 30 days", in_time)
    proved require kept_in_time

    true_refund =
      returns.all_changes(before.returns, (key, _, now) => refunds_its_order(before, key, now))
    kept_true_refund =
      tx.keeps_rule("a return is its order's owner's, at the price on that order", true_refund)
    proved require kept_true_refund

    within_order = returns.all_changes(before.returns, (key, _, _) => is_within_order(after, key))
    tx.guard_rule("no more comes back than was collected", within_order)

    within_total = returns.all_changes(before.returns, (key, _, _) => is_within_total(after, key))
    tx.guard_rule("no more is refunded than was paid", within_total)

    disposed_of =
      returns.all_changes(before.returns, (key, _, now) => is_disposed_of(before, after, key, now))
    kept_disposed_of =
      tx.keeps_rule("a return is written off, or else leaves a line to put back", disposed_of)
    proved require kept_disposed_of

    linked = returns.all_changes(before.returns, (key, _, now) => {
      is_saved_with_replacement(before, after, key, now)
    })
      and orders.all_changes(before.orders, (number, was, now) => {
        is_saved_with_return(before, after, number, was, now)
      })

    kept_linked = tx.keeps_rule("a return and its replacement are saved together", linked)
    proved require kept_linked

    like_for_like =
      returns.all_changes(before.returns, (key, _, now) => is_fairly_replaced(after, key, now))
    kept_like_for_like = tx.keeps_rule(
      "a replacement matches its return, and isn't the part that didn't fit",
      like_for_like,
    )
    proved require kept_like_for_like

    // ## The tray "To put back" (stock_rules.stet)

    listed_in_tray = orders.all_changes(
      before.orders,
      (number, was, now) => lists_what_is_left(after, tx.now, number, was, now),
    )
    kept_listed_in_tray = tx.keeps_rule(
      "a ready order that's cancelled or switched leaves a line to put back",
      listed_in_tray,
    )
    proved require kept_listed_in_tray

    true_lines = leftovers.all_changes(before.leftovers, (key, was, now) => {
      if was is not none { return now is none and is_staff }
      was_just_left(before, after, key) or was_just_returned(before, after, key)
    })

    kept_true_lines = tx.keeps_rule(
      "only such an order or return adds a line, and only the office takes it away",
      true_lines,
    )
    proved require kept_true_lines

    only_current = is_unchanged(before.stock, after.stock)
      or leftovers.all_old_rows(before.leftovers, was => after.is_current(inside(was).item))
    kept_only_current = tx.keeps_rule(
      "a line is shelved only if it's the size, kind and hand that its number has",
      only_current,
    )
    proved require kept_only_current

    // ## Stock (stock_rules.stet)

    accounted_for = is_shelf_to_order(before, after)
      or is_order_or_return_to_tray(before, after)
      or is_tray_to_shelf(before, after)
      or is_write_off(before, after)
      or (is_staff and is_one_count(before, after))
      or (is_manager and is_opening_stock(before, after))
    kept_accounted_for = tx.keeps_rule(
      "the stock moves with the orders and the tray, or by a clerk's count",
      accounted_for,
    )
    proved require kept_accounted_for
  }

  // These say how the rows agree with one another. They're checked after every change, and on
  // rows that another release saved.
  fn invariants(before: State, after: State, edit checks: saved_state.Checks) {
    claim if is_one_change(before, after) and checks.have_passed() and before.is_valid() {
      after.is_valid()
    }

    claim if is_one_change(before, after) and checks.have_passed() {
      drops_no_needed_part(before, after)
    }

    checks.guard_rule("a layout's part suits its fitting", plans_suit(before, after))
    checks.guard_rule("an exception's part suits its fitting", exceptions_suit(before, after))
    checks.guard_rule(
      "nothing that's in use is deleted, or changes its kind",
      used_rows_stay(before, after),
    )
    checks.guard_rule("a run fits its block, and its layout exists", runs_fit(before, after))
    checks.guard_rule(
      "a flat that has a resident or an exception is in its block",
      flats_exist(before, after),
    )
    checks.guard_rule(
      "a part that's in stock, on an open order or waiting to be put back is listed",
      parts_are_listed(before, after),
    )
  }
}

// Only the rules and the invariants may call these two, as the claim in main.stet says.
fn inside<T>(stored: Private<T>) -> read T {
  from stored

  contents_of(stored) else panic("its owner can read any row")
}

// This never returns none. It's for the places where a proof can't follow code that might panic.
fn contents_of<T>(stored: Private<T>) -> read T? {
  from stored

  stored.read(private_rows.read_as(stored.owner))
}
