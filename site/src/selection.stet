// The cells that a member has chosen. They're known by their sizes, which stay the same as the
// table changes, and not by their places in the grid, which don't.
import extra/data_table/cells as places { Block }
import ../../share/sizes { Extent, RowHeight }
import ./grid_layout { GridColumn, GridRow, are_parted, columns_in }

// A line and a column of the grid.
pub type Place = places.Cell

// The grid's cursor is at the corner where a selection ends.
pub data Selection {
  heights: List<RowHeight>,
  columns: List<GridColumn>,
  ends_at_top: Bool,
  ends_at_left: Bool,
}

pub fn Selection.of(block: Block, end: Place, extent: Extent) -> Selection {
  Selection {
    heights: extent.heights()[block.top..=block.bottom],
    columns: columns_in(extent)[block.left..=block.right],
    ends_at_top: end.line == block.top,
    ends_at_left: end.column == block.left,
  }
}

// Where its outline starts and ends, or none if any of its sizes isn't in the table. An outline is
// one block, so it leaves out the heights if they're parted from the sizes.
pub fn Selection.corners_in(self, extent: Extent) -> (Place, Place)? {
  is_parted = are_parted(@columns, extent)
  outlined = @columns.filter(column => not (is_parted and column is :heights))
  (first_line, last_line) = try ends_of(@heights, extent.heights(), @ends_at_top)
  (first_column, last_column) = try ends_of(outlined, columns_in(extent), @ends_at_left)
  (Place { line: first_line, column: first_column }, Place { line: last_line, column: last_column })
}

fn ends_of<T: Equal>(run: [T], all: [T], is_reversed: Bool) -> (Size, Size)? {
  (low, high) = (try all.find(try run.first()), try all.find(try run.last()))
  if is_reversed { (high, low) } else { (low, high) }
}

// What's copied, with a line for each height.
pub fn Selection.lines_in(self, rows: [GridRow], extent: Extent) -> List<Text> {
  all = columns_in(extent)
  chosen = @columns.map(column => all.find(column) else panic("a chosen size is in the table"))
  rows.filter_map(row => if @heights.has(row.height) {
    chosen.map(i => row.texts[i][..]).join("\t")
  } else {
    none
  })
}
