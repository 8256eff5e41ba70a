// Showing and entering an exception.
import editing { Draft }
import locale
import ../../../share/catalogue { Kind }
import ../../../src/flats { Noted, Renovation }
import ../../../src/parts { ListedPart }
import ../controls { Field }
import ./part_picker { PartPicker }

pub view ExceptionNote(noted: Noted) {
  <div class="item-cell exception">
    {noted.renovation.note}
    <small class="muted">"{noted.clerk}, {locale.moment_date(noted.recorded)}"</small>
  </div>
}

pub view ExceptionFields(
  edit fitted: Draft<Renovation?>,
  kind: Kind,
  sold: [ListedPart],
  note_label: Str,
) {
  <PartPicker number={edit @fitted.number} kind={kind} sold={sold}/>
  <small class="muted">
    "Choose the hand that's really fitted. An exception is never mirrored."
  </small>
  <Field label={note_label} value={edit @fitted.note} required autocomplete="off"/>
}
