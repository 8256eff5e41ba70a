// The table in each of the counter's tabs. The server searches, sorts and pages its rows.
import fields
import extra/data_table { DataTable, Query, ServerPage }

// `found` is the answer to an earlier query until that to `query` has come.
pub view CounterTable<Row: fields.Fields + Owned + Copy>(
  label: Str,
  empty: Str,
  columns: [data_table.Column],
  found: ServerPage<Row>,
  id_of: fn(Row) -> Text,
  cell: view(Row, Text),
  query: Query,
  on.query: Query,
) {
  live table = data_table.table(
    found.rows,
    row => id_of(row),
    columns,
    query,
    server_total: found.total,
    is_loading: found.query != query,
    on.query: on.query(value),
  )

  <DataTable table={@table} label={label} empty={empty} cell={cell}/>
}
