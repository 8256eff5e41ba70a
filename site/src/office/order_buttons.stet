// The buttons with which a clerk moves an order along.
import calls
import widgets/dialog
import widgets/toasts
import ../../../src/counter
import ../../../src/orders { ShownOrder, Ticket }
import ../controls { Field, FormDialog }
import ../correction_notice { is_undecided }
import ../words { dollars }

pub view NextStepButton(order: ShownOrder, look: Literal) {
  live number = order.ticket.number
  live decision = calls.deciding_on(order.ticket)

  action set_aside() {
    skip if running

    if is_undecided(order) and not await fills_anyway() { return }
    await Server.counter.set_aside(@decision.seen)
    toasts.show("Order {@number} is ready to collect.", kind: :success)
  }

  action hand_over() {
    skip if running

    if is_undecided(order) and not await fills_anyway() { return }
    detail = "Give {order.customer} {order.quantity} × {order.ticket.item.number}, and take {dollars(order.total)}."
    if await dialog.confirm("Hand over order {@number}?", detail, accept: "Paid and collected") {
      await Server.counter.hand_over(@decision.seen)
    }
  }

  match order.ticket.stage {
    :placed => <button aria-label="Set aside {@number}" on.click={set_aside()} class={look}>
      "Set aside"
    </button>
    :ready => <button aria-label="Hand over {@number}" on.click={hand_over()} class={look}>
      "Hand over"
    </button>
    else => {}
  }
}

fn fills_anyway() -> Bool {
  detail =
    "The flat's records have changed since this was ordered, and nobody has said to keep the part."
  await dialog.confirm("This part may not fit", detail, accept: "Fill it as ordered")
}

pub view CancelWithReason(ticket: Ticket) {
  live decision = calls.deciding_on(ticket)
  var is_asking = false

  <button on.click={@is_asking = true}>"Cancel order"</button>
  if @is_asking {
    <FormDialog title="Cancel order {ticket.number}?" on.close={@is_asking = false}>
      <form on.submit={await Server.counter.cancel(@decision.seen, form)}>
        <Field
          label="Reason, which the resident will see"
          name="reason"
          required
          autocomplete="off"
        />
        <footer>
          <button class="danger">"Yes, cancel it"</button>
          <button type="button" on.click={@is_asking = false}>"No, keep it"</button>
        </footer>
      </form>
    </FormDialog>
  }
}
