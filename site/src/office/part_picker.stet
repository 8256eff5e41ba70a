// Showing and choosing the part for a fitting.
import editing { Draft }
import ../../../share/catalogue { Item, Kind }
import ../../../src/parts { ListedPart }
import ../controls { HandBadge }
import ../words { hand_name }

pub view PartPicker(edit number: Draft<Text?>, kind: Kind, sold: [ListedPart]) {
  <label>
    "Which part"
    <select value={edit @number}>
      <option value="">"Not fitted, or not a part that we sell"</option>
      for part in sold if part.kind == kind {
        for version in part.versions {
          <option value={version.number}>
            "{version.number} · {part.listing.name.english} {part.listing.size} · {hand_name(version.hand)}"
          </option>
        }
      }
    </select>
  </label>
}

pub view ItemCell(item: Item?) {
  if item is some(fitted) {
    <div class="item-cell">
      <div class="row">
        <code>{fitted.number}</code>
        if fitted.hand != :either { <HandBadge hand={fitted.hand}/> }
      </div>
      <small class="muted">"{fitted.listing.name.english} {fitted.listing.size}"</small>
    </div>
  } else {
    <span class="muted">"None"</span>
  }
}
