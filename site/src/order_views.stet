// The parts of an order that residents and clerks both see.
import locale
import ../../share/catalogue { Fit, Item }
import ../../share/order_status { Quantity, Stage, Step }
import ../../src/orders { Entry, ShownReturn }
import ./controls { Field }
import ./words { dollars, reason_name, say }

pub view StageBadge(stage: Stage) {
  match stage {
    :placed => <span class="badge stage">{say(:stage_placed)}</span>
    :ready => <span class="badge stage success">{say(:stage_ready)}</span>
    :collected => <span class="status stage success">{say(:stage_collected)}</span>
    :cancelled => <span class="status stage">{say(:stage_cancelled)}</span>
  }
}

pub view History(entries: [Entry]) {
  <ol class="list history">
    for i, entry in entries key i {
      <li>
        <div>
          <span>{step_text(entry.step)}</span>
          <small>"{entry.person} · {locale.date_time(entry.at)}"</small>
        </div>
      </li>
    }
  </ol>
}

fn step_text(step: Step) -> Text {
  match step {
    :placed => say(:stage_placed)
    :set_aside => say(:stage_ready)
    :collected => say(:stage_collected)
    :cancelled(reason) if reason.is_empty() => say(:stage_cancelled)
    :cancelled(reason) => say(:cancelled_because(reason))
    :switched_part(was, now) if was.number == now.number =>
      say(:size_was_switched(was.number, size_text(was), size_text(now)))
    :switched_part(was, now) => say(:part_was_switched(was.number, now.number))
    :switched(was, now) => say(:part_was_switched(was, now))
    :kept_part(own, some(declined)) if own.number == declined.number =>
      say(:size_was_kept(own.number, size_text(own), size_text(declined)))
    :kept_part(_, _) | :kept(_) => say(:part_was_kept)
  }
}

fn size_text(fit: Fit) -> Text {
  if fit.size.is_blank() { say(:no_size) } else { fit.size }
}

pub view Returns(returns: [ShownReturn]) {
  <ol class="list returns">
    for i, taken in returns key i {
      <li>
        <div>
          <span>{say(:taken_back(taken.quantity, reason_name(taken.reason)))}</span>
          <small>"{taken.person} · {locale.date_time(taken.at)}"</small>
          if taken.replacement is some(number) {
            <small><a href="/orders/{number}">{say(:replaced_by("{number}"))}</a></small>
          }
          if taken.note is some(note) { <small class="exception">{note}</small> }
        </div>
        if taken.is_written_off == true { <span class="badge">"Written off"</span> }
        <strong>{say(:refunded(dollars(taken.refund)))}</strong>
      </li>
    }
  </ol>
}

// A field named "quantity", and what that many cost.
pub view QuantityField(item: Item) {
  var typed = "1"
  live quantity = Quantity.of(@typed.trim().to_int() else 0)

  <div class="quantity">
    <Field
      label={say(:how_many)}
      name="quantity"
      type="number"
      value="1"
      min="1"
      required
      on.input={@typed = value}
    />
    if @quantity is some(count) {
      <p>
        <span class="muted">{say(:total)}</span>
        <output>{dollars(item.listing.price * count)}</output>
      </p>
    }
  </div>
}
