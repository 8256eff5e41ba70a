// The column by which a table of fittings is sorted and filtered by room.
import extra/data_table
import ../../../share/catalogue { Room }
import ../words { room_name }

pub fn room_column(field: Str, hidden: Bool = false) -> data_table.Column {
  rooms = Room.all.map(room => data_table.FilterOption { value: room.name, label: room_name(room) })
  data_table.column(field, "Room", options: rooms, hidden: hidden)
}
