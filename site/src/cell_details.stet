// Explains where one cell's figure comes from.
import ../../share/cells { Cell, VolumeTable }
import ../../share/sizes { TreeSize }
import ../../src/account
import ../../src/volumes
import ./figure_views { SizeLink }
import ./row_chart { RowChart }

pub view CellDetails(current: VolumeTable, size: TreeSize) {
  live cell = current.cell(size)
  live is_forester = Server.account.is_forester()

  <div class="card stack details">
    <h2>"Behind this cell"</h2>
    match @cell.figure {
      :measured(_) => <TreeVolumes size={size}/>
      :estimated(line) => <p class="source">
        "No tree of this size has been accepted. This estimate is on the straight line from {line.narrower.volume} m³ at {line.narrower.width} cm to {line.wider.volume} m³ at {line.wider.width} cm."
      </p>
      :blank => <p class="source">
        "No tree of this size has been accepted, and an estimate needs a measured cell on both sides at this height."
      </p>
    }
    if current.plan.need_for(@cell) is not none {
      <p class="muted">
        "Wanted: {current.plan.trees_to_go(@cell).with_noun("felled tree", "felled trees")} of this size."
      </p>
    }
    <RowChart row={current.row(size.height)} chosen={size}/>
    if @cell.is_suspicious { <Conflicts cell={@cell} cells={current.cells}/> }
    if @is_forester == true {
      <a href="/review/all?cell={size.title()}">"Review the trees of this size"</a>
    }
  </div>
}

view TreeVolumes(size: TreeSize) {
  live behind = Server.volumes.behind(size)

  in_order = @behind else return

  <p class="source">{describe_middle(in_order.size)}</p>
  <ul class="volumes" aria-label="Accepted volumes, in m³">
    for i, volume in in_order key i {
      <li class.middle={i == in_order.size / 2 or i == (in_order.size - 1) / 2}>"{volume}"</li>
    }
  </ul>
}

fn describe_middle(count: Int) -> Text {
  if count == 1 { return "It rests on a single accepted tree." }
  if count % 2 == 1 { return "It's the middle of {count} accepted trees." }
  "It's halfway between the middle two of {count} accepted trees."
}

view Conflicts(cell: Cell, cells: [Cell]) {
  <h3>"Why it's suspicious"</h3>
  <ul class="conflicts">
    for other in cells.filter(it => cell.conflicts_with(it)) key other.size.title() {
      relation = if other.size.is_larger_than(cell.size) {
        "larger, but holds less"
      } else {
        "smaller, but holds more"
      }
      <li><SizeLink size={other.size}/>" is {relation}: {other.figure.describe()}."</li>
    }
  </ul>
}
