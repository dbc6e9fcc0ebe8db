// The table itself, with a row for each height and a column for each width.
import browser
import fields
import extra/data_table
import extra/data_table/cells as places { Block }
import extra/data_table/grid
import widgets/toasts
import ../../share/cells { VolumeTable }
import ../../share/sizes { Extent, TreeSize }
import ./selection { Selection }
import ./tiles { CellButton }

// The grid copies a row's fields, and not what's drawn. `texts` has one for each column.
data HeightRow { height: Int, texts: List<Text> }
HeightRow is fields.Fields

// A selection that the table has changed under, and the block that outlines it. It's none if one of
// its sizes has left.
data Carried { selection: Selection?, block: Block? }

pub view VolumeGrid(current: VolumeTable, chosen: TreeSize?, on.choose: TreeSize) {
  // The grid's cursor goes by places, so this only follows `current` as the cursor is moved too.
  var shown = current

  // This stands for the cursor's block until the member chooses again.
  var carried: Carried? = none

  live rows = @shown.extent.heights().map(height => row_for(@shown, height))
  live columns = columns_for(@shown.extent)

  // Without a `server_total`, a column's field couldn't be an item of a list.
  live table = data_table.table(
    @rows,
    row => "{row.height}",
    @columns,
    is_paged: false,
    server_total: @rows.size,
  )
  live cursor = grid.cursor(@table, can_edit: (_, _) => false, on.open: open(value))

  live selection = if @carried is some(it) {
    it.selection
  } else if @cursor.block is some(block) and @cursor.cell is some(cell) {
    Selection.of(block, cell, @shown.extent)
  } else {
    none
  }

  task follow_table {
    restart on current

    (was, is_resized) = (@selection, current.extent != @shown.extent)
    @shown = current
    if not is_resized { return }

    // With nothing selected, the cursor waits among the heights.
    corners = was?.corners_in(current.extent)
    aside = places.Cell { line: @cursor.cell?.line else 0, column: 0 }
    (from, to) = corners else (aside, aside)
    select_in_place(from, to)
    @carried = Carried { selection: if corners is none { none } else { was }, block: @cursor.block }
  }

  // The cursor scrolls to wherever it's sent, so this scrolls back before that's painted.
  action select_in_place(from: places.Cell, to: places.Cell) {
    overlap if running

    scrolled =
      document.query_selector_all("html, .volumes").map(it => (it, it.scroll_left, it.scroll_top))
    @cursor.go_to(from)
    @cursor.go_to(to, extend: true)
    await next_draw()
    for (element, left, top) in scrolled { element.scroll_to(left, top) }
  }

  task notice_new_choice {
    restart on @cursor.block
    if @carried?.block != @cursor.block { @carried = none }
  }

  fn open(row: HeightRow) {
    place = @cursor.cell else return
    if size_at(@shown.extent, row, @columns[place.column].field) is some(size) { on.choose(size) }
  }

  // The grid keeps the keys that it handles from bubbling.
  fn listen_for_copies(element: HTMLElement) {
    element.on_keydown(
      press => if (press.ctrl_key or press.meta_key) and press.key is "c" | "C" {
        if @selection is some(selection) {
          correct_copy(selection)
        } else {
          press.stop_propagation()
          press.prevent_default()
          toasts.show(
            "Nothing was copied, since a size that you chose has left the table. Choose again.",
            kind: :warning,
          )
        }
      },
      capture: true,
    )
  }

  // A click on the cell that the cursor is already at is a new choice too.
  fn listen_for_clicks(element: HTMLElement) {
    element.on_click(click => if click.target?.as<Element>()?.closest("td") is not none {
      @carried = none
    })
  }

  // A press makes the grid take the focus, which would scroll the cell from under the pointer.
  fn focus_in_place_when_pressed(element: HTMLElement) {
    element.on_pointerdown(
      _ => element.query_selector("[role=grid]")?.focus(prevent_scroll: true),
      capture: true,
    )
  }

  // This copies over what the grid does, which has a pair of quotes for a blank that's alone on its
  // line, and lacks any chosen heights that a new width has parted from the block.
  action correct_copy(selection: Selection) {
    overlap if running

    block = @cursor.block else return
    lacks_heights = selection.has_height_column and block.left > 0
    lines = @rows[block.top..=block.bottom].map(row => {
      texts = row.texts[block.left..=block.right].join("\t")
      if lacks_heights { "{row.texts[0]}\t{texts}" } else { texts }
    })

    if not lacks_heights and not lines.has("") { return }
    await sleep(0s)  // The grid hears the key after this does.
    _ = await Clipboard.write(lines.join("\r\n") + "\r\n")
  }

  <p class="axis">"Trunk width at breast height"</p>
  <grid.Grid
    table={@table}
    cursor={@cursor}
    label="Volume table"
    class="pin-first volumes"
    on.mount={
      listen_for_copies(element)
      focus_in_place_when_pressed(element)
      listen_for_clicks(element)
    }
  >
    view cell(row, field) {
      if size_at(@shown.extent, row, field) is some(size) {
        <CellButton
          current={@shown}
          size={size}
          aria-pressed={size == chosen}
          on.click={on.choose(size)}
        />
      } else {
        <span class="height">"{row.height} m"</span>
      }
    }
  </grid.Grid>
}

fn row_for(current: VolumeTable, height: Int) -> HeightRow {
  HeightRow { height, texts: ["{height} m"] + current.row(height).map(cell => cell.text()) }
}

fn columns_for(extent: Extent) -> List<data_table.Column> {
  labels: List<Text> = ["Height"] + extent.widths().map(width => "{width} cm")
  List.filled_by(
    labels.size,
    i => data_table.column("texts.{i}", labels[i], sortable: false, width: 58),
  )
}

// This is none for the column of heights.
fn size_at(extent: Extent, row: HeightRow, field: Str) -> TreeSize? {
  column = try (try field.strip_prefix("texts.")).to_int()
  TreeSize { width: try extent.widths().get(column - 1), height: row.height }
}
