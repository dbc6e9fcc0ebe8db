// Compares the whole table with a plain model, which works in liters and shares no code with it.
import ../share/measures { CubicMeters }

// These ranges are small, so that trees share cells and rows, and volumes tie.
type Column = Int where 2 <= it <= 9
type Row = Int where 7 <= it <= 9
type Liters = Int where 1 <= it <= 40
data Drawn { column: Column, row: Row, liters: Liters }

fn model_median(trees: [Drawn], column: Int, row: Int) -> F64? {
  var left = trees.filter(it => it.column == column and it.row == row).map(it => it.liters).sorted()
  while left.size > 2 { left = left[1..left.size - 1] }
  if left.is_empty() { none } else { (F64(left.sum(it => Int(it))) / F64(left.size)).ceil() }
}

fn model_volume(trees: [Drawn], column: Int, row: Int) -> F64? {
  if model_median(trees, column, row) is some(measured) { return measured }
  var low = column, high = column
  while low > 2 and model_median(trees, low, row) is none { low -= 1 }
  while high < 9 and model_median(trees, high, row) is none { high += 1 }
  (from, to) = (try model_median(trees, low, row), try model_median(trees, high, row))
  (from + (to - from) * F64(column - low) / F64(high - low) + 0.5).floor()
}

fn model_is_suspicious(trees: [Drawn], column: Int, row: Int) -> Bool {
  own = model_volume(trees, column, row) else return false
  for other_column in 2..=9 {
    for other_row in 7..=9 {
      other = model_volume(trees, other_column, other_row) else continue
      if other_column >= column and other_row >= row and other < own { return true }
      if other_column <= column and other_row <= row and other > own { return true }
    }
  }

  false
}

test "every cell matches the model, whatever the plan covers" (trees: List<Drawn>, edge: Column) {
  samples = trees.map(tree => Sample {
    size: TreeSize { width: tree.column * 4, height: tree.row * 2 },
    volume: CubicMeters.units(tree.liters),
  })

  extent = Extent { narrowest: edge * 4, widest: edge * 4, shortest: 16, tallest: 16 }
  made = table_of(samples, Plan { extent })
  for column in 2..=9 {
    for row in 7..=9 {
      cell = made.cell(TreeSize { width: column * 4, height: row * 2 })
      expect cell.figure.volume().map(it => F64(it.units)) == model_volume(trees, column, row)
      expect cell.tree_count == trees.count(it => it.column == column and it.row == row)
      expect (cell.figure is :measured(_)) == (cell.tree_count > 0)
      expect cell.is_suspicious == model_is_suspicious(trees, column, row)
    }
  }
}
