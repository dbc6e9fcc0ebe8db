// How a figure is labeled outside the grid.
import ../../share/cells { Cell }
import ../../share/sizes { TreeSize }

pub view FigureBadges(cell: Cell) {
  if cell.figure is :measured(_) { <span class="badge success">"Measured"</span> }
  if cell.figure is :estimated(_) {
    <span class="badge warning">"Estimate"</span>
  }
  if cell.is_suspicious { <span class="badge danger">"Suspicious"</span> }
}

// `is_flag_given` is for a row or a screen that already calls the figure suspicious.
pub view FigureText(cell: Cell, is_flag_given: Bool = false) {
  <span>
    match cell.figure {
      :measured(volume) => {
        "{volume} m³ "
        <span class="muted">"from {cell.tree_count.with_noun("tree", "trees")}"</span>
      }
      :estimated(estimate) => {
        "{estimate.volume} m³ "
        <span class="badge warning">"Estimate"</span>
      }
      :blank => <span class="muted">"No figure"</span>
    }
    if cell.is_suspicious and not is_flag_given {
      " " <span class="badge danger">"Suspicious"</span>
    }
  </span>
}

// Opens the table at this size's cell.
pub view SizeLink(size: TreeSize) {
  <a href="/?width={size.width}&height={size.height}">{size.title()}</a>
}
