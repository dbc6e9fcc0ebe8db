// How a figure is labeled outside the grid.
import ../../share/cells { Cell }

pub view FigureBadges(cell: Cell) {
  if cell.figure is :measured(_) { <span class="badge success">"Measured"</span> }
  if cell.figure is :estimated(_) { <span class="badge warning">"Estimate"</span> }
}
