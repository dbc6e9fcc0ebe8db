// Works out the table from the accepted trees. It's never saved, so it can't fall behind them.
import ../share/cells { Cell, VolumeTable }
import ../share/measures { Volume }
import ../share/plan { Plan }
import ../share/sizes { Extent, TreeSize }
import ../share/tree { Sample }
import ./estimates { Medians, figure_at }
import ./median { median }
import ./suspicion { is_reversed }

// The table covers the plan's sizes, and grows to hold any tree outside them.
pub fn table_of(samples: [Sample], plan: Plan) -> VolumeTable {
  // Each size in the table's extent has exactly one cell, and no other size has any.
  claim every size: TreeSize {
    result.extent.has(size) == (any cell in result.cells { cell.size == size })
  }

  claim every i, cell in result.cells {
    every j, other in result.cells { i == j or cell.size != other.size }
  }

  claim every cell in result.cells { cell.tree_count == samples.count(it => it.size == cell.size) }
  claim every cell in result.cells { cell.figure == figure_at(medians_of(samples), cell.size) }
  claim every cell in result.cells {
    cell.is_suspicious
      == (any other in result.cells { is_reversed(cell, other) or is_reversed(other, cell) })
  }

  // Whatever the plan, the table's extent takes in every accepted tree.
  claim every sample in samples { result.extent.has(sample.size) }
  claim every size: TreeSize {
    if plan.extent.has(size) { result.extent.has(size) }
  }

  claim result.plan == plan

  medians = medians_of(samples)
  extent = covering(samples, plan.extent)
  cells = extent.sizes().map(size => Cell {
    size,
    figure: figure_at(medians, size),
    tree_count: samples.count(sample => sample.size == size),
  })

  VolumeTable { plan, extent, cells: suspicion.flagged(cells) }
}

// This covers the sizes beyond the table's edges too, which have no cell.
pub proof fn any_size_can_be_looked_up(samples: [Sample], plan: Plan, size: TreeSize) {
  spec found = table_of(samples, plan).cell(size)
  claim found.size == size
  claim found.figure == figure_at(medians_of(samples), size)
  claim found.tree_count == samples.count(it => it.size == size)
}

// No plan changes or hides a figure, a count or a flag.
pub proof fn plan_changes_no_cell(samples: [Sample], plan: Plan, other: Plan, size: TreeSize) {
  claim table_of(samples, plan).cell(size) == table_of(samples, other).cell(size)

  any_size_can_be_looked_up(samples, plan, size)
  any_size_can_be_looked_up(samples, other, size)
  flag_stays(samples, plan, other, size)
  flag_stays(samples, other, plan, size)
}

// A flag comes from two cells that have figures, and every plan's table has those.
proof fn flag_stays(samples: [Sample], plan: Plan, other: Plan, size: TreeSize) {
  spec first = table_of(samples, plan)
  spec second = table_of(samples, other)
  claim if first.cell(size).is_suspicious { second.cell(size).is_suspicious }

  prove every cell in first.cells { cell.figure is :blank or second.extent.has(cell.size) }
  prove every cell in first.cells {
    cell.figure is :blank
      or (any twin in second.cells { twin.size == cell.size and twin.figure == cell.figure })
  }
}

pub fn volumes_at(samples: [Sample], size: TreeSize) -> List<Volume> {
  claim result.is_empty() == (every sample in samples { sample.size != size })
  claim every volume: Volume {
    result.count(it => it == volume) == samples.count(it => it == Sample { size, volume })
  }

  samples.filter(sample => sample.size == size).map(sample => sample.volume)
}

fn medians_of(samples: [Sample]) -> Medians {
  claim every size: TreeSize { result.get(size) == median(volumes_at(samples, size)) }

  var medians = Map<TreeSize, Volume>()
  for done, sample in samples {
    invariant every size, middle in medians { median(volumes_at(samples, size)) == middle }
    invariant every earlier in samples[..done] { medians.has(earlier.size) }

    if not medians.has(sample.size) and median(volumes_at(samples, sample.size)) is some(middle) {
      medians[sample.size] = middle
    }
  }

  medians
}

fn covering(samples: [Sample], usual: Extent) -> Extent {
  claim every sample in samples { result.has(sample.size) }
  claim every size: TreeSize {
    if usual.has(size) { result.has(size) }
  }

  var extent = usual
  for sample in samples { extent = extent.including(sample.size) }
  extent
}
