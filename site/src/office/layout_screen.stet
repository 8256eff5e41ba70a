// One layout, with the part for each fitting.
import calls
import editing { Draft }
import router
import extra/data_table { DataTable }
import widgets/dialog
import ../../../share/catalogue { Title }
import ../../../src/account
import ../../../src/layouts { LayoutLine }
import ../../../src/parts { ListedPart }
import ../controls { Field, FormButtons, FormDialog, Pictured }
import ../frame { Shell }
import ../words { fitting_title, room_name }
import ./fitting_columns { room_column }
import ./part_picker { ItemCell, PartPicker }

view LayoutScreen(id: Text) at "/layouts/{id}" in Shell {
  live me = await Server.account.me()
  live sheet = await Server.layouts.sheet(id)
  live sold = await Server.parts.list()
  live decision = calls.deciding_on(@sheet)
  var is_renaming = false
  var fitting_id = ""

  action delete() {
    skip if running

    if await dialog.confirm("Delete {@sheet.name}?", accept: "Delete", is_destructive: true) {
      await Server.layouts.delete(id, @decision.seen)
      router.replace("/layouts")
    }
  }

  <title>{@sheet.name}</title>
  <header>
    <hgroup><h1>{@sheet.name}</h1><p>"The parts in a flat that has this layout."</p></hgroup>
    if @me.is_manager {
      <button on.click={@is_renaming = true}>"Rename"</button>
      <button class="ghost" on.click={delete()}>"Delete layout"</button>
    }
  </header>
  <Lines lines={@sheet.lines} may_change={@me.is_manager} on.change={@fitting_id = value}/>
  if @is_renaming {
    <RenameForm id={id} name={@sheet.name} on.close={@is_renaming = false}/>
  }
  if @sheet.lines.first_where(it => it.fitting.id == @fitting_id) is some(line) {
    <LineForm id={id} line={line} sold={@sold} on.close={@fitting_id = ""}/>
  }
}

view Lines(lines: List<LayoutLine>, may_change: Bool, on.change: Text) {
  live columns = [
    data_table.column("fitting.name.english", "Fitting"),
    room_column("fitting.room", hidden: true),
    data_table.column("drawn", "As drawn", has_data: false),
    data_table.column("mirrored", "In a mirrored flat", has_data: false),
    data_table.actions_column("Actions", width: 100),
  ]
  live table = data_table.table(lines, line => line.fitting.id, @columns)

  <DataTable table={@table} label="Parts" empty="Add some fittings first.">
    view cell(line, field) {
      fitting = line.fitting
      match field {
        "drawn" => <ItemCell item={line.item}/>
        "mirrored" => <ItemCell item={line.mirrored}/>
        "fitting.room" => "{room_name(fitting.room)}"
        "actions" => if may_change {
          <button
            class="small"
            aria-label="Change {fitting_title(fitting.room, fitting.name)}"
            on.click={on.change(fitting.id)}
          >
            "Change"
          </button>
        }
        else => <Pictured
          kind={fitting.kind}
          hand={line.item?.hand else :either}
          title={fitting.name.english}
          detail={room_name(fitting.room)}
        />
      }
    }
  </DataTable>
}

view LineForm(id: Text, line: LayoutLine, sold: [ListedPart], on.close) {
  var draft = Draft.of(line.item?.number)

  <FormDialog title={fitting_title(line.fitting.room, line.fitting.name)} on.close={on.close()}>
    <form
      edits={edit @draft}
      key={line.fitting.id}
      on.submit={
        await Server.layouts.set_part(id, line.fitting.id, form)
        on.close()
      }
    >
      <PartPicker number={edit @draft} kind={line.fitting.kind} sold={sold}/>
      <small class="muted">"Choose the hand for a flat that isn't mirrored."</small>
      <FormButtons submit="Save" on.cancel={on.close()}/>
    </form>
  </FormDialog>
}

view RenameForm(id: Text, name: Title, on.close) {
  var draft = Draft.of(name)

  <FormDialog title="Rename this layout" on.close={on.close()}>
    <form
      edits={edit @draft}
      key={id}
      on.submit={
        await Server.layouts.rename(id, form)
        on.close()
      }
    >
      <Field label="Name" value={edit @draft} required/>
      <FormButtons submit="Save" on.cancel={on.close()}/>
    </form>
  </FormDialog>
}
