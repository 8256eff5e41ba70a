// The forms that add a part, edit one, and count what's on the shelf.
import calls { Edit }
import editing { Draft }
import ../../../share/catalogue { Count, Listing }
import ../../../src/parts { ListedPart, Version }
import ../controls { Field, FormButtons, FormDialog, KindField, NameFields }

pub view NewPartForm(on.close) {
  var draft = Draft<Listing>.blank()
  var is_pair = false

  <FormDialog title="Add a part" on.close={on.close()}>
    <form
      edits={edit @draft}
      key={1}
      on.submit={
        _ = await Server.parts.add(form)
        on.close()
      }
    >
      <ListingFields listing={edit @draft}/>
      <div class="fields">
        <KindField/>
        <label>
          "Comes in"
          <select name="numbers" value="single" on.change={@is_pair = value == "pair"}>
            <option value="single">"One version"</option>
            <option value="pair">"Left and right versions"</option>
          </select>
        </label>
      </div>
      <div class="fields">
        if @is_pair {
          <Field label="Left-hand number" name="numbers.pair.left" required/>
          <Field label="Right-hand number" name="numbers.pair.right" required/>
        } else {
          <Field label="Part number" name="numbers.single" required/>
        }
      </div>
      <small class="muted">"The kind and the numbers can't be changed later."</small>
      <FormButtons submit="Add" on.cancel={on.close()}/>
    </form>
  </FormDialog>
}

pub view PartEditor(part: ListedPart, on.close) {
  var draft = Draft.of(part.listing)

  <FormDialog title="Edit a part" on.close={on.close()}>
    <form
      edits={edit @draft}
      key={part.id}
      on.submit={
        await Server.parts.update(part.id, form)
        on.close()
      }
    >
      <ListingFields listing={edit @draft}/>
      <small class="muted">
        "Orders that have been placed keep their wording and their price. A new size flags the open ones, to be switched or kept."
      </small>
      <FormButtons submit="Save" on.cancel={on.close()}/>
    </form>
  </FormDialog>
}

view ListingFields(edit listing: Draft<Listing>) {
  <NameFields name={edit @listing.name}/>
  <div class="fields">
    <Field label="Size" value={edit @listing.size} placeholder="120 mm"/>
    <Field label="Price in HK$" value={edit @listing.price} inputmode="decimal" required/>
  </div>
}

// A count is of the shelf as it was when the clerk began. So this has no Draft, which would follow
// other people's changes, and what's typed isn't kept for another time.
pub view CountForm(version: Version, on.close) {
  var began_at = version.on_shelf
  var was_refused = false
  var is_stale = false  // The field still has the refused count, which a second press mustn't save.

  // Returns false if the shelf has changed, and the clerk then begins again.
  fn save(counted: Count) -> Bool {
    if @is_stale {
      fail calls.invalid("Count again, and type what you find.", field: "counted")
    }

    _ = await Server.parts.count(version.number, Edit.of(@began_at, counted)) catch e {
      if e.code != "changed_elsewhere" { fail e }
      now = version_in(await Server.parts.list(), version.number) else fail e
      (@began_at, @was_refused, @is_stale) = (now.on_shelf, true, true)
      return false
    }

    true
  }

  <FormDialog title="Stock of {version.number}" on.close={on.close()}>
    // allow(unchecked-edit): `save` makes the Edit, which the server checks.
    <form data-never-store="" on.submit={if await save(form) { on.close() }}>
      if @was_refused {
        <p class="alert warning" role="alert">
          "The stock changed while you were counting, and nothing was saved. The shelf now has {@began_at}, so count again and save."
        </p>
      }
      <Field
        label="How many are on the shelf?"
        name="counted"
        value="{@began_at}"
        on.input={@is_stale = false}
        inputmode="numeric"
        required
      />
      <small class="muted">
        "Leave out any that are set aside for collection, or waiting to be put back."
      </small>
      <FormButtons submit="Save" on.cancel={on.close()}/>
    </form>
  </FormDialog>
}

pub fn version_in(listed: [ListedPart], number: Str) -> Version? {
  listed.flat_map(it => it.versions).first_where(it => it.number == number)
}
