// The table itself, with a row for each height and a column for each width.
import browser
import extra/data_table
import extra/data_table/grid
import ../../share/cells { VolumeTable }
import ../../share/sizes { TreeSize }
import ./grid_copying { mend_copy }
import ./grid_layout { GridRow, column_for, columns_in, row_at, table_columns }
import ./grid_scrolling { focus_in_place_when_pressed }
import ./kept_selection { kept_selection }
import ./tiles { CellButton }

// `chosen` is the size that's being looked up.
pub view VolumeGrid(current: VolumeTable, chosen: TreeSize?, on.choose: TreeSize) {
  live rows = current.extent.heights().map(height => row_at(current, height))
  live columns = columns_in(current.extent)

  // Without a `server_total`, a column's field couldn't be an item of a list.
  live table = data_table.table(
    @rows,
    row => "{row.height}",
    table_columns(@columns),
    is_paged: false,
    server_total: @rows.size,
  )
  live cursor = grid.cursor(@table, can_edit: (_, _) => false, on.open: open(value))
  live kept = kept_selection(@cursor, current.extent)

  fn open(row: GridRow) {
    place = @cursor.cell else return
    if @columns[place.column] is :width(width) { on.choose(TreeSize { width, height: row.height }) }
  }

  fn listen(element: HTMLElement) {
    focus_in_place_when_pressed(element)
    element.on_keydown(
      press => mend_copy(press, @kept.selection, @rows, current.extent),
      capture: true,
    )

    // A click is a new choice, even on the cell that the cursor is already at.
    element.on_click(click => if click.target?.as<Element>()?.closest("td") is not none {
      @kept.choose_at_cursor()
    })
  }

  <p class="axis">"Trunk width at breast height"</p>
  <grid.Grid
    table={@table}
    cursor={@cursor}
    label="Volume table"
    class="pin-first volumes"
    on.mount={listen(element)}
  >
    view cell(row, field) {
      if column_for(@columns, field) is some(:width(width)) {
        size = TreeSize { width, height: row.height }
        <CellButton
          current={current}
          size={size}
          aria-pressed={size == chosen}
          on.click={on.choose(size)}
        />
      } else {
        <span class="height">"{row.height} m"</span>
      }
    }
  </grid.Grid>
}
