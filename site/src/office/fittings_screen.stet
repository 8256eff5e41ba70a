// The names by which residents ask for parts.
import calls
import editing { Draft }
import icons { Icon }
import extra/data_table { DataTable }
import widgets/dialog
import widgets/menus
import ../../../share/catalogue { Name, Room }
import ../../../src/account
import ../../../src/fittings { ListedFitting }
import ../controls { FormButtons, FormDialog, KindField, NameFields, Pictured }
import ../frame { Shell }
import ../words { fitting_title, room_name }
import ./fitting_columns { room_column }

view FittingsScreen() at "/fittings" in Shell {
  live me = await Server.account.me()
  live listed = await Server.fittings.list()
  live columns = [
    data_table.column("name.english", "Fitting", also_shows: ["name.chinese"]),
    room_column("room"),
    data_table.column("kind", "Kind of part"),
    data_table.actions_column("Actions"),
  ]
  live table = data_table.table(@listed, fitting => fitting.id, @columns)
  var is_adding = false
  var renamed_id = ""

  <title>"Fittings"</title>
  <header>
    <hgroup>
      <h1>"Fittings"</h1>
      <p>"What residents ask for, in their own words. Each layout says which part that is."</p>
    </hgroup>
    if @me.is_manager {
      <button class="primary" on.click={@is_adding = true}>"Add a fitting"</button>
    }
  </header>
  <DataTable table={@table} label="Fittings" empty="There are no fittings yet.">
    view cell(fitting, field) {
      match field {
        "room" => "{room_name(fitting.room)}"
        "kind" => "{fitting.kind.label}"
        "actions" => if @me.is_manager {
          <FittingMenu fitting={fitting} on.rename={@renamed_id = fitting.id}/>
        }
        else => <Pictured
          kind={fitting.kind}
          title={fitting.name.english}
          detail={fitting.name.chinese}
        />
      }
    }
  </DataTable>
  if @is_adding { <NewFittingForm on.close={@is_adding = false}/> }
  if @listed.first_where(it => it.id == @renamed_id) is some(fitting) {
    <RenameForm fitting={fitting} on.close={@renamed_id = ""}/>
  }
}

view FittingMenu(fitting: ListedFitting, on.rename) {
  live title = fitting_title(fitting.room, fitting.name)
  live decision = calls.deciding_on(fitting.name)

  action delete() {
    skip if running

    if await dialog.confirm("Delete “{@title}”?", accept: "Delete", is_destructive: true) {
      await Server.fittings.delete(fitting.id, @decision.seen)
    }
  }

  <menus.Menu class="ghost icon" aria-label="Actions for {@title}">
    view label() { <Icon name={icons.ellipsis}/> }
    <menus.MenuItem on.click={on.rename()}>"Rename"</menus.MenuItem>
    <menus.MenuItem on.click={delete()}>"Delete"</menus.MenuItem>
  </menus.Menu>
}

view NewFittingForm(on.close) {
  var draft = Draft<Name>.blank()

  <FormDialog title="Add a fitting" on.close={on.close()}>
    <form
      edits={edit @draft}
      key={1}
      on.submit={
        _ = await Server.fittings.add(form)
        on.close()
      }
    >
      <NameFields name={edit @draft}/>
      <div class="fields">
        <label>
          "Which room"
          <select name="room">
            for room in Room.all { <option value={room.name}>{room_name(room)}</option> }
          </select>
        </label>
        <KindField/>
      </div>
      <FormButtons submit="Add" on.cancel={on.close()}/>
    </form>
  </FormDialog>
}

view RenameForm(fitting: ListedFitting, on.close) {
  var draft = Draft.of(fitting.name)

  <FormDialog title="Rename a fitting" on.close={on.close()}>
    <form
      edits={edit @draft}
      key={fitting.id}
      on.submit={
        await Server.fittings.rename(fitting.id, form)
        on.close()
      }
    >
      <NameFields name={edit @draft}/>
      <FormButtons submit="Save" on.cancel={on.close()}/>
    </form>
  </FormDialog>
}
