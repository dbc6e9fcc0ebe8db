// The volume table, as the server sends it to the page.
import ./figure { Figure }
import ./sizes { Extent, TreeSize }

pub data Cell { size: TreeSize, figure: Figure, tree_count: Int }

// It has a cell for each size in its extent.
pub data VolumeTable { extent: Extent, cells: List<Cell> }

pub fn VolumeTable.cell(self, size: TreeSize) -> Cell {
  @cells.first_where(cell => cell.size == size) else Cell { size, figure: :blank, tree_count: 0 }
}

pub fn VolumeTable.row(self, height: Int) -> List<Cell> {
  @cells.filter(cell => cell.size.height == height)
}
