// The middle value of a cell's trees.
import ../share/measures { CubicMeters, Volume }

pub fn median(volumes: [Volume]) -> Volume? {
  claim (result is none) == volumes.is_empty()

  // It's the middle volume, or halfway between the middle two, to the nearest liter.
  spec in_order = volumes.sorted()
  claim if result is some(middle) {
    0
      <= 2 * middle.units
        - in_order[(volumes.size - 1) / 2].units
        - in_order[volumes.size / 2].units
      <= 1
  }

  // However wild some entries are, it isn't beyond all of them.
  claim if result is some(middle) {
    (any volume in volumes { volume <= middle }) and (any volume in volumes { volume >= middle })
  }

  if volumes.is_empty() { return none }
  sorted = volumes.sorted()
  (low, high) = (sorted[(sorted.size - 1) / 2], sorted[sorted.size / 2])
  CubicMeters.units((low.units + high.units + 1) / 2)
}
