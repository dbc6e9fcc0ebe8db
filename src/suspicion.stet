// Flags the places where a larger tree appears to hold less wood.
import ../share/cells { Cell }
import ../share/figure { Estimate }

// Every two cells are compared, so a reversal is found across blanks, and along a diagonal too.
pub fn flagged(cells: [Cell]) -> List<Cell> {
  claim result.size == cells.size
  claim every i in 0..cells.size {
    result[i] == Cell {
      ..cells[i],
      is_suspicious: any other in cells {
        is_reversed(cells[i], other) or is_reversed(other, cells[i])
      },
    }
  }

  cells.map(cell => Cell { ..cell, is_suspicious: cells.any(other => cell.conflicts_with(other)) })
}

// This doesn't use `Figure.volume`, or a mistake there would change the rule along with the code.
pub spec fn is_reversed(smaller: Cell, larger: Cell) -> Bool {
  smaller.size != larger.size
    and smaller.size.width <= larger.size.width
    and smaller.size.height <= larger.size.height
    and smaller.figure is :measured(more) | :estimated(Estimate { volume: more, .. })
    and larger.figure is :measured(less) | :estimated(Estimate { volume: less, .. })
    and less < more
}
