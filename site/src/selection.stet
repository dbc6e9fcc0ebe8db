// A block of the grid's cells, known by their sizes, which stay the same as the table changes.
import extra/data_table/cells { Block, Cell }
import ../../share/sizes { ColumnWidth, Extent, RowHeight }

// The grid's first column has the heights, and the others have the widths. The cursor is at the
// corner where a selection ends.
pub data Selection {
  heights: List<RowHeight>,
  widths: List<ColumnWidth>,
  has_height_column: Bool,
  ends_at_top: Bool,
  ends_at_left: Bool,
}

pub fn Selection.of(block: Block, cursor: Cell, extent: Extent) -> Selection {
  Selection {
    heights: extent.heights()[block.top..=block.bottom],
    widths: extent.widths()[max(block.left, 1) - 1..block.right],
    has_height_column: block.left == 0,
    ends_at_top: cursor.line == block.top,
    ends_at_left: cursor.column == block.left,
  }
}

// The cells at which it starts and ends, or none if any of its sizes isn't in the table. They leave
// out the column of heights if a width that wasn't chosen has come between.
pub fn Selection.corners_in(self, extent: Extent) -> (Cell, Cell)? {
  (heights, widths) = (extent.heights(), extent.widths())
  (top, bottom) = (try heights.find(try @heights.first()), try heights.find(try @heights.last()))
  var left: Size = 0, right: Size = 0
  if @widths.first() is some(narrowest) {
    left = 1 + try widths.find(narrowest)
    right = 1 + try widths.find(try @widths.last())
    if @has_height_column and left == 1 { left = 0 }
  }

  lines = if @ends_at_top { (bottom, top) } else { (top, bottom) }
  columns = if @ends_at_left { (right, left) } else { (left, right) }
  (Cell { line: lines.0, column: columns.0 }, Cell { line: lines.1, column: columns.1 })
}
