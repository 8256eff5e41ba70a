// One order, for its resident or for a clerk.
import calls
import widgets/dialog
import ../../src/account
import ../../src/orders { ShownOrder, Ticket }
import ./correction_notice { CorrectionNotice, is_undecided }
import ./frame { Shell }
import ./item_card { ItemCard }
import ./office/links { flat_link }
import ./office/order_buttons { CancelWithReason, NextStepButton }
import ./office/return_form { TakeBack }
import ./order_views { History, Returns, StageBadge }
import ./words { address_text, dollars, fitting_title, say }

view OrderScreen(number: Int) at "/orders/{number}" in Shell {
  live me = await Server.account.me()
  live order = await Server.orders.one(number)
  live returns = await Server.orders.returns(number)
  live title = say(:order_number("{number}"))

  <title>{@title}</title>
  <header>
    <hgroup>
      <h1>{@title}</h1>
      <p>{fitting_title(@order.room, @order.fitting)}</p>
    </hgroup>
    if @order.ticket.stage.is_open() {
      if @me.is_staff {
        <NextStepButton order={@order} look="primary"/>
        <CancelWithReason ticket={@order.ticket}/>
      } else {
        <CancelButton ticket={@order.ticket}/>
      }
    } else if @me.is_staff and @order.ticket.stage == :collected {
      <TakeBack order={@order} taken_back={@returns.sum(it => it.quantity)}/>
    }
  </header>
  if not @me.is_staff and not is_undecided(@order) { <WhatNext order={@order}/> }
  if @me.is_staff and @order.has_moved_out {
    <p class="alert warning">"{@order.customer} no longer lives in this flat."</p>
  }
  if @order.replaces is some(original) {
    <p><a href="/orders/{original}">{say(:replaces("{original}"))}</a></p>
  }
  if @order.ticket.correction is some(correction) {
    <CorrectionNotice order={@order} correction={correction}/>
  }
  <div class="columns">
    <section>
      <h2>{say(:what_was_ordered)}</h2>
      if @order.ticket.correction is none { <ItemCard item={@order.ticket.item}/> }
      <Facts order={@order} is_staff={@me.is_staff}/>
    </section>
    <section>
      <h2>{say(:history)}</h2>
      <History entries={@order.history}/>
    </section>
  </div>
  if not @returns.is_empty() {
    <section>
      <h2>{say(:returns)}</h2>
      <Returns returns={@returns}/>
    </section>
  }
}

view WhatNext(order: ShownOrder) {
  match order.ticket.stage {
    :placed => <p class="alert primary next">{say(:we_have_your_order)}</p>
    :ready => <p class="alert success next">
      {say(:come_and_collect("{order.ticket.number}", dollars(order.total)))}
    </p>
    else => {}
  }
}

view Facts(order: ShownOrder, is_staff: Bool) {
  <dl class="facts order-facts">
    <dt>{say(:status)}</dt>
    <dd><StageBadge stage={order.ticket.stage}/></dd>
    <dt>{say(:how_many)}</dt>
    <dd>"{order.quantity}"</dd>
    <dt>{say(:total)}</dt>
    <dd><strong>{dollars(order.total)}</strong></dd>
    <dt>{say(:ordered_for)}</dt>
    <dd>{order.customer}</dd>
    <dt>{say(:flat)}</dt>
    <dd>
      address = address_text(order.address)
      if is_staff { <a href={flat_link(order.address.flat)}>{address}</a> } else { "{address}" }
    </dd>
  </dl>
}

view CancelButton(ticket: Ticket) {
  live decision = calls.deciding_on(ticket)

  action cancel() {
    skip if running

    is_sure = await dialog.confirm(
      say(:ask_to_cancel),
      accept: say(:yes_cancel),
      decline: say(:no_keep),
      is_destructive: true,
    )
    if is_sure { await Server.orders.cancel(@decision.seen) }
  }

  <button on.click={cancel()}>{say(:cancel_order)}</button>
}
