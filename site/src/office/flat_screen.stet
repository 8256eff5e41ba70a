// The office's record of one flat.
import extra/data_table { DataTable }
import ../../../share/building { Flat }
import ../../../src/flats { Placing, Record }
import ../controls { Pictured }
import ../frame { Shell }
import ../words { address_text, room_name }
import ./fittings_screen { room_column }
import ./part_picker { ItemCell }

view FlatScreen(
  block_id: Text,
  floor: Int,
  name: Text,
) at "/blocks/{block_id}/{floor}/{name}" in Shell {
  live record = await Server.flats.record(Flat { block_id, floor, name })

  <title>{address_text(@record.address)}</title>
  <header>
    <hgroup>
      <h1>{address_text(@record.address)}</h1>
      <p><PlacingText placing={@record.placing}/></p>
    </hgroup>
    <a class="button ghost" href="/blocks/{block_id}">"Whole block"</a>
  </header>
  <Lines record={@record}/>
}

view PlacingText(placing: Placing?) {
  if placing is some(placed) {
    if placed.is_mirrored { "A mirror image of " } else { "Built as drawn in " }
    <a href="/layouts/{placed.layout_id}">{placed.layout}</a>
    " (floors {placed.lowest}–{placed.highest})"
  } else {
    "No run of floors has this flat, so it has no layout."
  }
}

view Lines(record: Record) {
  live columns = [
    data_table.column("fitting.name.english", "Fitting", also_shows: ["fitting.name.chinese"]),
    room_column("fitting.room", hidden: true),
    data_table.column("part", "Part", has_data: false),
  ]
  live lines = record.lines.filter(line => line.built is not none)
  live table = data_table.table(@lines, line => line.fitting.id, @columns)

  <DataTable table={@table} label="Fittings" empty="Nothing is recorded for this flat.">
    view cell(line, field) {
      fitting = line.fitting
      match field {
        "part" => <ItemCell item={line.built}/>
        "fitting.room" => "{room_name(fitting.room)}"
        else => <Pictured
          kind={fitting.kind}
          title={fitting.name.english}
          detail={room_name(fitting.room)}
        />
      }
    }
  </DataTable>
}
