// The office's record of one flat.
import extra/data_table { DataTable }
import ../../../share/building { Flat }
import ../../../src/flats { FlatLine, Placing }
import ../../../src/orders { Quote }
import ../../../src/parts
import ../controls { Pictured }
import ../frame { Shell }
import ../words { address_text, fitting_title, room_name }
import ./exception_form { ExceptionForm }
import ./exception_views { ExceptionNote }
import ./fitting_columns { room_column }
import ./part_picker { ItemCell }
import ./walk_in_form { WalkInForm }

view FlatScreen(
  block_id: Text,
  floor: Int,
  name: Text,
) at "/blocks/{block_id}/{floor}/{name}" in Shell {
  live record = await Server.flats.record(Flat { block_id, floor, name })
  live sold = await Server.parts.list()
  var excepted_id = ""
  var ordered_id = ""

  <title>{address_text(@record.address)}</title>
  <header>
    <hgroup>
      <h1>{address_text(@record.address)}</h1>
      <p><PlacingText placing={@record.placing}/></p>
    </hgroup>
    <a class="button" href="/blocks/{block_id}">"Whole block"</a>
  </header>
  <Lines lines={@record.lines} on.except={@excepted_id = value} on.order={@ordered_id = value}/>
  if @record.lines.first_where(it => it.fitting.id == @excepted_id) is some(line) {
    <ExceptionForm
      flat={@record.address.flat}
      line={line}
      sold={@sold}
      on.close={@excepted_id = ""}
    />
  }
  if @record.lines.first_where(it => it.fitting.id == @ordered_id) is some(line)
      and line.fitted is some(item) {
    <WalkInForm
      title={fitting_title(line.fitting.room, line.fitting.name)}
      quote={Quote { flat: @record.address.flat, fitting_id: line.fitting.id, item }}
      on.close={@ordered_id = ""}
    />
  }
}

view PlacingText(placing: Placing?) {
  if placing is some(placed) {
    if placed.is_mirrored { "A mirror image of " } else { "Built as drawn in " }
    <a href="/layouts/{placed.layout_id}">{placed.layout}</a>
    " (floors {placed.lowest}–{placed.highest})"
  } else {
    "No run of floors has this flat, so it has no layout."
  }
}

view Lines(lines: [FlatLine], on.except: Text, on.order: Text) {
  var shows_all = false
  live shown =
    lines.filter(line => @shows_all or line.built is not none or line.exception is not none)
  live columns = [
    data_table.column("fitting.name.english", "Fitting", also_shows: ["fitting.name.chinese"]),
    room_column("fitting.room", hidden: true),
    data_table.column("part", "Part", has_data: false),
    data_table.column("note", "Exception", cell_class: "wrap", has_data: false),
    data_table.actions_column("Actions", width: 180),
  ]
  live table = data_table.table(@shown, line => line.fitting.id, @columns)

  <DataTable table={@table} label="Fittings" empty="Nothing is recorded for this flat.">
    view filters() {
      <label>
        <input type="checkbox" checked={edit @shows_all}/>"Show fittings that it doesn't have"
      </label>
    }
    view cell(line, field) {
      fitting = line.fitting
      match field {
        "part" => <ItemCell item={line.fitted}/>
        "note" => if line.exception is some(noted) { <ExceptionNote noted={noted}/> }
        "fitting.room" => "{room_name(fitting.room)}"
        "actions" => <LineButtons
          line={line}
          on.except={on.except(fitting.id)}
          on.order={on.order(fitting.id)}
        />
        else => <Pictured
          kind={fitting.kind}
          hand={line.fitted?.hand else :either}
          title={fitting.name.english}
          detail={room_name(fitting.room)}
        />
      }
    }
  </DataTable>
}

view LineButtons(line: FlatLine, on.except, on.order) {
  live title = fitting_title(line.fitting.room, line.fitting.name)

  <div class="row-buttons">
    if line.fitted is not none {
      <button class="small" aria-label="Order {@title}" on.click={on.order()}>"Order"</button>
    }
    <button class="small ghost" aria-label="Exception for {@title}" on.click={on.except()}>
      "Exception"
    </button>
  </div>
}
