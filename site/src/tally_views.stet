// A lot's tally, and its trees by the kind of figure that they have.
import ../../share/tally { Each, Part, Row, Totals }
import ./total_views { trees_text, volume_text }

pub view Parts(totals: Totals) {
  <dl class="stats parts">
    <PartOfLot label="Measured" part={totals.measured}/>
    <PartOfLot label="Estimated" part={totals.estimated}/>
    <div><dt>"No figure"</dt><dd>{trees_text(totals.without_figure)}</dd></div>
    <PartOfLot label="Suspicious" part={totals.suspicious}/>
  </dl>
}

view PartOfLot(label: Str, part: Part) {
  <div><dt>{label}</dt><dd>{trees_text(part.trees)}</dd><dd>{volume_text(part.volume)}</dd></div>
}

// This is a plain table, since a data table prints only the rows that are in view.
pub view TallyTable(rows: List<Row>) {
  <table class="tally" aria-label="Tally">
    <thead>
      <tr>
        <th>"Size"</th>
        <th class="number">"Trees"</th>
        <th class="each">"Each"</th>
        <th class="number">"Volume"</th>
      </tr>
    </thead>
    <tbody>
      for row in rows key row.size.title() {
        <tr>
          <td>{row.size.title()}</td>
          <td class="number">{row.trees.with_commas()}</td>
          <td class="each"><LabeledEach row={row}/></td>
          <td class="number">
            if row.volume() is some(volume) { "{volume_text(volume)}" }
          </td>
        </tr>
      }
    </tbody>
  </table>
}

view LabeledEach(row: Row) {
  <span class="figure">
    if row.each.volume() is some(volume) { <span>{volume_text(volume)}</span> }
    <span class="badge {tone(row.each)}">{row.each.basis()}</span>
    if row.is_suspicious { <span class="badge danger">"suspicious"</span> }
  </span>
}

table tone(each: Each) -> Literal {
  :measured(_)  => "success"
  :estimated(_) => "warning"
  :no_figure    => "hue-2"
}
