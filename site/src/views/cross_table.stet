// A table with a heading on each row and column, and a cell for each pair of them.
//
// A data table is made for records, with a column for each field, and only tells a cell its
// column's name. Here the columns are values too, such as makers or sizes. So this gives it rows
// that hold just an id and columns with no data, and turns both back into the caller's values.
import fields
import extra/data_table

data Row { id: Text }
Row is fields.Fields

// `corner` goes above the rows' headings. No two rows may share an id, and nor may two columns. The
// headings' own column is called "id", so no other can be.
pub view CrossTable<R: Owned + Copy, C: Owned + Copy>(
  label: Str,
  corner: Str,
  rows: [R],
  row_id: fn(R) -> Text,
  columns: [C],
  column_id: fn(C) -> Text,
  column_label: fn(C) -> Text,
  heading: view(R),
  cell: view(R, C),
  ...div,
) {
  live rows_by_id = Map.of(rows, row => (row_id(row), row))
  live columns_by_id = Map.of(columns, column => (column_id(column), column))
  live headers = [data_table.column("id", corner, sortable: false)]
    + columns.map(it => data_table.column(column_id(it), column_label(it), has_data: false))
  live table = data_table.table(rows.map(row => Row { id: row_id(row) }), row => row.id, @headers)

  <data_table.Table table={@table} label={label} cards={false} ...>
    view cell(record, field) {
      row = @rows_by_id.get(record.id) else return
      if @columns_by_id.get(field) is some(column) { cell(row, column) } else { heading(row) }
    }
  </data_table.Table>
}
