// Takes back some of a collected order's parts, and may correct the flat and order a replacement.
import calls { Seen }
import editing { Draft }
import widgets/toasts
import ../../../share/catalogue { Item }
import ../../../share/order_status { Quantity, Reason, returns_changed }
import ../../../src/flats { FlatLine, Renovation }
import ../../../src/orders { ShownOrder }
import ../../../src/parts { ListedPart }
import ../../../src/returns { Records, Slip, Tally }
import ../controls { Field, FormButtons, FormDialog }
import ../words { dollars, reason_name }
import ./exception_views { ExceptionFields, ExceptionNote }
import ./part_picker { ItemCell }

pub view TakeBack(order: ShownOrder, taken_back: Int) {
  live number = order.ticket.number
  live tally = calls.deciding_on(Tally { order_number: @number, taken_back })

  // The form is open while there are records. They hold still while the clerk reads them, so the
  // server is sent just what was shown, and can say which piece has changed since.
  var shown: Records? = none
  var draft = Draft<Slip>.blank().preset((edit new) => new.quantity.set(1))

  fn save(slip: Slip) {
    records = @shown else return

    // allow(unchecked-edit): no refresh changes `records`, so it's just what the clerk read.
    replaced = Seen.of(records.line?.exception?.renovation)

    // allow(unchecked-edit): this is worked out from `records` too.
    offered = Seen.of(replacement_in(records, @draft))
    await Server.returns.take_back(@tally.seen, replaced, offered, slip) catch e {
      if e.code != "changed_elsewhere" { fail e }

      // The page stops a press itself if it has heard of another return, but doesn't say what
      // changed.
      if e.status is none { fail calls.invalid(returns_changed) }
      latest = await Server.returns.records(@number)
      if @shown is not none { @shown = latest }
      fail e
    }

    @shown = none
    refund = order.ticket.item.listing.price * slip.quantity
    toasts.show("Taken back. Refund {dollars(refund)}.", kind: :success)
  }

  if taken_back < order.quantity {
    <button on.click={@shown = await Server.returns.records(@number)}>"Take back"</button>
  }
  if @shown is some(records) {
    <FormDialog title="Take back from order {@number}" on.close={@shown = none}>
      <form edits={edit @draft} key={@number} on.submit={await save(form)}>
        <ReturnFields slip={edit @draft} order={order} taken_back={taken_back}/>
        if @draft.reason.value() is some(:didnt_fit) and records.line is some(line) {
          <FittedFields fitted={edit @draft.fitted} line={line} sold={records.sold}/>
        }
        if @draft.reason.value() is some(:didnt_fit | :faulty) {
          <label>
            <input type="checkbox" checked={edit @draft.is_exchange}/>"Order a replacement"
          </label>
          if @draft.is_exchange.value() == true {
            <Replacement item={replacement_in(records, @draft)} quantity={@draft.quantity.value()}/>
          }
        }
        <FormButtons submit="Take back and refund" on.cancel={@shown = none}/>
      </form>
    </FormDialog>
  }
}

view ReturnFields(edit slip: Draft<Slip>, order: ShownOrder, taken_back: Int) {
  // What's hidden would still be sent.
  fn drop_hidden_choices() {
    if @slip.reason.value() is not some(:didnt_fit) { @slip.fitted.switch(false) }
    if @slip.reason.value() is not some(:didnt_fit | :faulty) { @slip.is_exchange.set(false) }
  }

  <ItemCell item={order.ticket.item}/>
  <div class="quantity">
    <Field label="How many" type="number" value={edit @slip.quantity} min="1" required/>
    if @slip.quantity.value() is some(quantity) and 1 <= quantity <= order.quantity - taken_back {
      <p>
        <span class="muted">"Refund"</span>
        <output class="refund">{dollars(order.ticket.item.listing.price * quantity)}</output>
      </p>
    }
  </div>
  <small class="muted">"{order.quantity} collected, and {taken_back} taken back so far."</small>
  <label>
    "Reason"
    <select value={edit @slip.reason} required on.change={drop_hidden_choices()}>
      <option value="">"Choose a reason"</option>
      for reason in Reason.all {
        <option value={reason.name}>{reason_name(reason)}</option>
      }
    </select>
  </label>
  <Field label="Note for the office (optional)" value={edit @slip.note} autocomplete="off"/>
}

view FittedFields(edit fitted: Draft<Renovation?>, line: FlatLine, sold: [ListedPart]) {
  <label><input type="checkbox" checked={edit @fitted}/>"Record what's really fitted"</label>
  if @fitted.is_on() {
    <div class="labelled recorded">
      <span>"The records now give"</span>
      <ItemCell item={line.fitted}/>
      if line.exception is some(noted) { <ExceptionNote noted={noted}/> }
    </div>
    <ExceptionFields
      fitted={edit @fitted}
      kind={line.fitting.kind}
      sold={sold}
      note_label="Note for the flat's record"
    />
  }
}

// The part that the records will give once the slip's exception is saved. The server works that out
// for itself, and refuses any other.
fn replacement_in(records: Records, slip: Draft<Slip>) -> Item? {
  if not slip.fitted.is_on() { return records.line?.fitted }
  number = slip.fitted.number.text()
  for part in records.sold {
    version = part.versions.first_where(it => it.number == number) else continue
    return Item { number, kind: part.kind, hand: version.hand, listing: part.listing }
  }

  none
}

view Replacement(item: Item?, quantity: Int?) {
  if item is some(part) {
    <div class="quantity replacement">
      <ItemCell item={part}/>
      if Quantity.of(quantity else 0) is some(count) {
        <p>
          <span class="muted">"To pay on collection"</span>
          <output>{dollars(part.listing.price * count)}</output>
        </p>
      }
    </div>
  } else {
    <p class="alert warning">"The records give no part for this fitting."</p>
  }
}
