// Keeps a member's selection on its sizes as the table grows or shrinks.
import extra/data_table/cells { Block }
import extra/data_table/grid
import ../../share/sizes { Extent }
import ./grid_layout { GridRow }
import ./grid_scrolling
import ./selection { Place, Selection }

// When the member moves the cursor, the selection follows it. When the table is resized, the cursor
// follows the selection.
pub helper kept_selection(cursor: grid.cursor<GridRow>, extent: Extent) {
  // It's none from when one of its sizes leaves the table, until the member chooses again.
  pub var selection: Selection? = none

  // How things stood when the two were last brought into line, to tell which has changed since.
  var last_extent = extent
  var last_cursor: (Block?, Place?) = (none, none)

  task keep_in_line {
    restart on extent, cursor.block, cursor.cell

    if extent != @last_extent {
      move_cursor_to_selection()
    } else if (cursor.block, cursor.cell) != @last_cursor {
      choose_at_cursor()
    }

    (@last_extent, @last_cursor) = (extent, (cursor.block, cursor.cell))
  }

  pub fn choose_at_cursor() {
    (some(block), some(end)) = (cursor.block, cursor.cell) else return
    @selection = Selection.of(block, end, extent)
  }

  fn move_cursor_to_selection() {
    corners = @selection?.corners_in(extent)
    if corners is none { @selection = none }

    // With nothing selected, the cursor waits at the start of its line.
    aside = Place { line: cursor.cell?.line else 0, column: 0 }
    (from, to) = corners else (aside, aside)
    grid_scrolling.keep_scroll_position()
    cursor.go_to(from)
    cursor.go_to(to, extend: true)
  }
}
