// The volume table, as the server sends it to the page.
import ./figure { Figure }
import ./measures { CubicMeters }
import ./plan { Plan }
import ./sizes { Extent, TreeSize }

pub data Cell { size: TreeSize, figure: Figure, tree_count: Int, is_suspicious: Bool = false }

// What's copied. Nothing else goes with it, so it has its labels in words.
pub fn Cell.text(self) -> Text {
  volume = @figure.volume() else return ""
  basis = if @figure is :estimated(_) { " estimate" } else { "" }
  warning = if @is_suspicious { " suspicious" } else { "" }
  "{volume}{basis}{warning}"
}

// How much less wood this holds than a smaller size. It's none unless there's such a reversal.
pub fn Cell.shortfall_from(self, other: Cell) -> CubicMeters? {
  if not @size.is_larger_than(other.size) { return none }
  (own, others) = (try @figure.volume(), try other.figure.volume())
  if own < others { others - own } else { none }
}

pub fn Cell.conflicts_with(self, other: Cell) -> Bool {
  @shortfall_from(other) is not none or other.shortfall_from(self) is not none
}

// It has a cell for each size in its extent.
pub data VolumeTable { plan: Plan, extent: Extent, cells: List<Cell> }

pub fn VolumeTable.cell(self, size: TreeSize) -> Cell {
  @cells.first_where(cell => cell.size == size) else Cell { size, figure: :blank, tree_count: 0 }
}

pub fn VolumeTable.row(self, height: Int) -> List<Cell> {
  @cells.filter(cell => cell.size.height == height)
}
