// Records what a renovation has put in the place of the layout's part.
import calls
import editing { Draft }
import ../../../share/building { Flat }
import ../../../src/flats { FlatLine, Renovation }
import ../../../src/parts { ListedPart }
import ../controls { FormDialog }
import ../words { fitting_title }
import ./exception_views { ExceptionFields }
import ./part_picker { ItemCell }

pub view ExceptionForm(flat: Flat, line: FlatLine, sold: [ListedPart], on.close) {
  var draft = Draft.of(line.exception?.renovation)

  <FormDialog title={fitting_title(line.fitting.room, line.fitting.name)} on.close={on.close()}>
    <form
      edits={edit @draft}
      key={line.fitting.id}
      on.submit={
        await Server.flats.set_exception(flat, line.fitting.id, form)
        on.close()
      }
    >
      <div class="labelled">
        <span>"The flat was built with"</span><ItemCell item={line.built}/>
      </div>
      <ExceptionFields
        fitted={edit @draft}
        kind={line.fitting.kind}
        sold={sold}
        note_label="Note for the office"
      />
      <footer>
        <button class="primary">"Save"</button>
        if line.exception is some(noted) {
          <RemoveButton
            flat={flat}
            fitting_id={line.fitting.id}
            renovation={noted.renovation}
            on.done={on.close()}
          />
        }
        <button type="button" on.click={on.close()}>"Cancel"</button>
      </footer>
    </form>
  </FormDialog>
}

view RemoveButton(flat: Flat, fitting_id: Str, renovation: Renovation, on.done) {
  live decision = calls.deciding_on(renovation)

  <button
    type="button"
    on.click={
      await Server.flats.remove_exception(flat, fitting_id, @decision.seen)
      await on.done()
    }
  >
    "Remove exception"
  </button>
}
