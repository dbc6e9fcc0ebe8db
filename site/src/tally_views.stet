// A lot's tally, and its trees by the kind of figure that they have.
import extra/data_table
import ../../share/tally { Each, Part, Row, Totals }
import ./total_views { trees_text, volume_text }

pub view Parts(totals: Totals) {
  <dl class="stats parts">
    <PartOfLot label="Measured" part={totals.measured}/>
    <PartOfLot label="Estimated" part={totals.estimated}/>
    <div><dt>"No figure"</dt><dd>{trees_text(totals.without_figure)}</dd></div>
    <PartOfLot label="Suspicious" part={totals.suspicious}/>
  </dl>
}

view PartOfLot(label: Str, part: Part) {
  <div><dt>{label}</dt><dd>{trees_text(part.trees)}</dd><dd>{volume_text(part.volume)}</dd></div>
}

pub view TallyTable(rows: List<Row>) {
  live columns = tally_columns()
  live table = data_table.table(rows, row => row.size.title(), @columns, is_paged: false)

  <data_table.Table
    table={@table}
    label="Tally"
    class="tally"
    cards={false}
    empty="Add a line to begin the tally."
  >
    view cell(row, field) {
      match field {
        "size" => "{row.size.title()}"
        "trees" => "{row.trees.with_commas()}"
        "each" => <Figure row={row}/>
        else => if row.volume() is some(volume) { "{volume_text(volume)}" }
      }
    }
  </data_table.Table>
}

fn tally_columns() -> List<data_table.Column> {
  [
    data_table.column("size", "Size", has_data: false),
    data_table.column("trees", "Trees", numeric: true, has_data: false),
    data_table.column("each", "Each", has_data: false),
    data_table.column("volume", "Volume", numeric: true, has_data: false),
  ]
}

view Figure(row: Row) {
  <span class="figure">
    if row.each.volume() is some(volume) { <span>{volume_text(volume)}</span> }
    <span class="badge {tone(row.each)}">{row.each.basis()}</span>
    if row.is_suspicious { <span class="badge danger">"suspicious"</span> }
  </span>
}

table tone(each: Each) -> Literal {
  :measured(_)  => "success"
  :estimated(_) => "warning"
  :no_figure    => "hue-2"
}
