// The table itself, with a row for each height and a column for each width.
import browser
import fields
import icons { Icon }
import extra/data_table
import extra/data_table/grid
import ../../share/cells { VolumeTable }
import ../../share/figure { Figure }
import ../../share/sizes { Extent, TreeSize }

// The grid copies a row's fields, and not what's drawn. `texts` has one for each column.
data HeightRow { height: Int, texts: List<Text> }
HeightRow is fields.Fields

pub view VolumeGrid(current: VolumeTable, chosen: TreeSize?, on.choose: TreeSize) {
  live rows = current.extent.heights().map(height => row_for(current, height))
  live columns = columns_for(current.extent)

  // Without a `server_total`, a column's field couldn't be an item of a list.
  live table = data_table.table(
    @rows,
    row => "{row.height}",
    @columns,
    is_paged: false,
    server_total: @rows.size,
  )
  live cursor = grid.cursor(@table, can_edit: (_, _) => false, on.open: open(value))

  fn open(row: HeightRow) {
    place = @cursor.cell else return
    if size_at(current.extent, row, @columns[place.column].field) is some(size) { on.choose(size) }
  }

  // The grid keeps the keys that it handles from bubbling.
  fn listen_for_copies(element: HTMLElement) {
    element.on_keydown(
      press => if (press.ctrl_key or press.meta_key) and press.key is "c" | "C" {
        copy_lone_blanks()
      },
      capture: true,
    )
  }

  // A press makes the grid take the focus, which would scroll the cell from under the pointer.
  fn focus_in_place_when_pressed(element: HTMLElement) {
    element.on_pointerdown(
      _ => element.query_selector("[role=grid]")?.focus(prevent_scroll: true),
      capture: true,
    )
  }

  // The grid copies a blank that's alone on its line as a pair of quotes, so this copies over that.
  action copy_lone_blanks() {
    overlap if running

    block = @cursor.block else return
    texts = @rows[block.top..=block.bottom].map(row => copy row.texts[block.left])
    if block.left < block.right or not texts.has("") { return }
    await sleep(0s)  // The grid hears the key after this does.
    _ = await Clipboard.write(texts.join("\r\n") + "\r\n")
  }

  <p class="axis">"Trunk width at breast height"</p>
  <grid.Grid
    table={@table}
    cursor={@cursor}
    label="Volume table"
    class="pin-first volumes"
    on.mount={
      listen_for_copies(element)
      focus_in_place_when_pressed(element)
    }
  >
    view cell(row, field) {
      if size_at(current.extent, row, field) is some(size) {
        <CellButton
          current={current}
          size={size}
          aria-pressed={size == chosen}
          on.click={on.choose(size)}
        />
      } else {
        <span class="height">"{row.height} m"</span>
      }
    }
  </grid.Grid>
}

fn row_for(current: VolumeTable, height: Int) -> HeightRow {
  HeightRow { height, texts: ["{height} m"] + current.row(height).map(cell => cell.text()) }
}

fn columns_for(extent: Extent) -> List<data_table.Column> {
  labels: List<Text> = ["Height"] + extent.widths().map(width => "{width} cm")
  List.filled_by(
    labels.size,
    i => data_table.column("texts.{i}", labels[i], sortable: false, width: 58),
  )
}

// This is none for the column of heights.
fn size_at(extent: Extent, row: HeightRow, field: Str) -> TreeSize? {
  column = try (try field.strip_prefix("texts.")).to_int()
  TreeSize { width: try extent.widths().get(column - 1), height: row.height }
}

pub view CellButton(current: VolumeTable, size: TreeSize, ...button) {
  live cell = current.cell(size)
  live is_wanted = current.plan.need_for(@cell) is not none
  live warning = if @cell.is_suspicious { ", suspicious" } else { "" }
  live request = if @is_wanted { ", needs measuring" } else { "" }

  <button
    class="plain tile {kind(@cell.figure)}"
    class.suspicious={@cell.is_suspicious}
    tabindex="-1"
    aria-label="{size.title()}: {@cell.figure.describe()}{@warning}{@request}"
    ...
  >
    if @cell.figure.volume() is some(volume) {
      <b>"{volume}"</b>
      <small>
        if @cell.figure is :estimated(_) {
          "estimate"
        } else {
          {@cell.tree_count.with_noun("tree", "trees")}
        }
      </small>
    }
    if @cell.is_suspicious {
      <small class="flag-word">"suspicious"</small>
      <Icon name={icons.flag} class="flag"/>
    }
    if @is_wanted { <span class="wanted"></span> }
  </button>
}

table kind(figure: Figure) -> Literal {
  :measured(_)  => "measured"
  :estimated(_) => "estimated"
  :blank        => "blank"
}

pub view Legend(current: VolumeTable) {
  cells = current.cells

  <ul class="legend">
    <li>
      <span class="swatch measured"></span>
      <p>
        <b>"{cells.count(cell => cell.figure is :measured(_))} measured"</b>
        "The middle volume of the accepted trees of that size."
      </p>
    </li>
    <li>
      <span class="swatch estimated"></span>
      <p>
        <b>"{cells.count(cell => cell.figure is :estimated(_))} estimated"</b>
        "On a straight line between measured cells of that height."
      </p>
    </li>
    <li>
      <span class="swatch suspicious"><Icon name={icons.flag} class="flag"/></span>
      <p>
        <b>"{cells.count(cell => cell.is_suspicious)} suspicious"</b>
        "A larger tree appears to hold less wood."
      </p>
    </li>
    <li>
      <span class="swatch"><span class="wanted"></span></span>
      <p>
        <b>"{cells.count(cell => current.plan.need_for(cell) is not none)} to measure"</b>
        "Another felled tree of that size would help."
      </p>
    </li>
  </ul>
}
