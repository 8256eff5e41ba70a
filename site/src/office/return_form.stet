// Takes back some of a collected order's parts.
import calls
import editing { Draft }
import widgets/toasts
import ../../../share/order_status { Reason, returns_changed }
import ../../../src/orders { ShownOrder }
import ../../../src/returns { Slip, Tally }
import ../controls { Field, FormButtons, FormDialog }
import ../words { dollars, reason_name }
import ./part_picker { ItemCell }

pub view TakeBack(order: ShownOrder) {
  live number = order.ticket.number
  live taken_back = order.returns.sum(it => it.quantity)
  live left = order.quantity - @taken_back
  live tally = calls.deciding_on(Tally { order_number: @number, taken_back: @taken_back })
  var is_open = false
  var draft = Draft<Slip>.blank().preset((edit new) => new.quantity.set(1))

  fn save(slip: Slip) {
    await Server.returns.take_back(@tally.seen, slip) catch e {
      // The page stops a press itself if it has heard of another return, but doesn't say what changed.
      if e.code == "changed_elsewhere" and e.status is none { fail calls.invalid(returns_changed) }
      fail e
    }

    @is_open = false
    refund = order.ticket.item.listing.price * slip.quantity
    toasts.show("Taken back. Refund {dollars(refund)}.", kind: :success)
  }

  if @left > 0 { <button on.click={@is_open = true}>"Take back"</button> }
  if @is_open {
    <FormDialog title="Take back from order {@number}" on.close={@is_open = false}>
      <form edits={edit @draft} key={@number} on.submit={await save(form)}>
        <ItemCell item={order.ticket.item}/>
        <div class="quantity">
          <Field label="How many" type="number" value={edit @draft.quantity} min="1" required/>
          if @draft.quantity.value() is some(quantity) and 1 <= quantity <= @left {
            <p>
              <span class="muted">"Refund"</span>
              <output class="refund">{dollars(order.ticket.item.listing.price * quantity)}</output>
            </p>
          }
        </div>
        <small class="muted">
          "{order.quantity} collected, and {@taken_back} taken back so far."
        </small>
        <label>
          "Reason"
          <select value={edit @draft.reason} required>
            <option value="">"Choose a reason"</option>
            for reason in Reason.all {
              <option value={reason.name}>{reason_name(reason)}</option>
            }
          </select>
        </label>
        <Field label="Note for the office (optional)" value={edit @draft.note} autocomplete="off"/>
        <FormButtons submit="Take back and refund" on.cancel={@is_open = false}/>
      </form>
    </FormDialog>
  }
}
