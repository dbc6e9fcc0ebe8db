// How the table is laid out in the grid. Only this file knows which column has what.
import fields
import extra/data_table
import ../../share/cells { VolumeTable }
import ../../share/sizes { ColumnWidth, Extent, RowHeight }

pub type GridColumn = heights | width(ColumnWidth)

// The grid copies a row's fields, and not what's drawn. `texts` has one for each column.
pub data GridRow { height: RowHeight, texts: List<Text> }
pub GridRow is fields.Fields

pub fn columns_in(extent: Extent) -> List<GridColumn> {
  [GridColumn.heights] + extent.widths().map(width => GridColumn.width(width))
}

// Whether a new width has come between the column of heights and the rest of these.
pub fn are_parted(chosen: [GridColumn], extent: Extent) -> Bool {
  chosen.has(:heights) and not columns_in(extent).starts_with(chosen)
}

pub fn row_at(current: VolumeTable, height: RowHeight) -> GridRow {
  GridRow { height, texts: ["{height} m"] + current.row(height).map(cell => cell.text()) }
}

// The columns as the data table takes them. Each one's field is its item of a row's `texts`.
pub fn table_columns(columns: [GridColumn]) -> List<data_table.Column> {
  List.filled_by(
    columns.size,
    i => data_table.column("texts.{i}", columns[i].label(), sortable: false, width: 58),
  )
}

pub fn column_for(columns: [GridColumn], field: Str) -> GridColumn? {
  columns.get(try (try field.strip_prefix("texts.")).to_int())
}

fn GridColumn.label(self) -> Text {
  if self is :width(width) { "{width} cm" } else { "Height" }
}
