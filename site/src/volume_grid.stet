// The table itself, with a row for each height and a column for each width.
import fields
import icons { Icon }
import extra/data_table
import extra/data_table/grid
import ../../share/cells { Cell, VolumeTable }
import ../../share/figure { Figure }
import ../../share/sizes { Extent, TreeSize }

data HeightRow { height: Int }
HeightRow is fields.Fields

pub view VolumeGrid(current: VolumeTable, chosen: TreeSize?, on.choose: TreeSize) {
  live rows = current.extent.heights().map(height => HeightRow { height })
  live columns = columns_for(current.extent)
  live table = data_table.table(@rows, row => "{row.height}", @columns, is_paged: false)
  live cursor = grid.cursor(@table, can_edit: (_, _) => false, on.open: open(value))

  fn open(row: HeightRow) {
    place = @cursor.cell else return
    if size_at(row, @columns[place.column].field) is some(size) { on.choose(size) }
  }

  <p class="axis">"Trunk width at breast height"</p>
  <grid.Grid
    table={@table}
    cursor={@cursor}
    label="Volume table"
    class="pin-first volumes"
    style.--columns="{@columns.size}"
  >
    view cell(row, field) {
      if size_at(row, field) is some(size) {
        <CellButton
          cell={current.cell(size)}
          is_wanted={current.plan.need_for(current.cell(size)) is not none}
          aria-pressed={size == chosen}
          on.click={on.choose(size)}
        />
      } else {
        <span class="height">"{row.height} m"</span>
      }
    }
  </grid.Grid>
}

// A width's column has that width as its field.
fn columns_for(extent: Extent) -> List<data_table.Column> {
  var columns: List<data_table.Column> = [
    data_table.column("height", "Height", width: 58, has_data: false),
  ]
  for width in extent.widths() {
    columns.push(data_table.column("{width}", "{width} cm", width: 58, has_data: false))
  }

  columns
}

fn size_at(row: HeightRow, field: Str) -> TreeSize? {
  TreeSize { width: try field.to_int(), height: row.height }
}

view CellButton(cell: Cell, is_wanted: Bool, ...button) {
  live warning = if cell.is_suspicious { ", suspicious" } else { "" }
  live request = if is_wanted { ", needs measuring" } else { "" }

  <button
    class="plain tile {kind(cell.figure)}"
    class.suspicious={cell.is_suspicious}
    tabindex="-1"
    aria-label="{cell.size.title()}: {cell.figure.describe()}{@warning}{@request}"
    ...
  >
    if cell.figure.volume() is some(volume) {
      <b>"{volume}"</b>
      <small>
        if cell.figure is :estimated(_) {
          "estimate"
        } else {
          {cell.tree_count.with_noun("tree", "trees")}
        }
      </small>
    }
    if cell.is_suspicious { <Icon name={icons.flag} class="flag"/> }
    if is_wanted { <span class="wanted"></span> }
  </button>
}

table kind(figure: Figure) -> Literal {
  :measured(_)  => "measured"
  :estimated(_) => "estimated"
  :blank        => "blank"
}

pub view Legend(current: VolumeTable) {
  cells = current.cells

  <ul class="legend">
    <li>
      <span class="swatch measured"></span>
      <p>
        <b>"{cells.count(cell => cell.figure is :measured(_))} measured"</b>
        "The middle volume of the accepted trees of that size."
      </p>
    </li>
    <li>
      <span class="swatch estimated"></span>
      <p>
        <b>"{cells.count(cell => cell.figure is :estimated(_))} estimated"</b>
        "On a straight line between measured cells of that height."
      </p>
    </li>
    <li>
      <span class="swatch suspicious"><Icon name={icons.flag} class="flag"/></span>
      <p>
        <b>"{cells.count(cell => cell.is_suspicious)} suspicious"</b>
        "A larger tree appears to hold less wood."
      </p>
    </li>
    <li>
      <span class="swatch"><span class="wanted"></span></span>
      <p>
        <b>"{cells.count(cell => current.plan.need_for(cell) is not none)} to measure"</b>
        "Another felled tree of that size would help."
      </p>
    </li>
  </ul>
}
