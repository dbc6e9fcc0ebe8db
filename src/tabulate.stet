// Works out the table from the accepted trees. It's never saved, so it can't fall behind them.
import ../share/cells { Cell, VolumeTable }
import ../share/measures { Volume }
import ../share/plan { Plan }
import ../share/sizes { Extent, TreeSize }
import ../share/tree { Sample }
import ./estimates { Medians, figure_at }
import ./median { median }
import ./suspicion { is_reversed }

// The table covers the plan's sizes, and grows to hold any tree outside them.
pub fn table_of(samples: [Sample], plan: Plan) -> VolumeTable {
  claim every cell in result.cells { cell.figure == figure_at(medians_of(samples), cell.size) }
  claim every cell in result.cells {
    cell.is_suspicious
      == (any other in result.cells { is_reversed(cell, other) or is_reversed(other, cell) })
  }

  // Whatever the plan, the table's extent takes in every accepted tree.
  claim every sample in samples { result.extent.has(sample.size) }

  medians = medians_of(samples)
  extent = covering(samples, plan.extent)
  cells = extent.sizes().map(size => Cell {
    size,
    figure: figure_at(medians, size),
    tree_count: samples.count(sample => sample.size == size),
  })

  VolumeTable { plan, extent, cells: suspicion.flagged(cells) }
}

pub fn volumes_at(samples: [Sample], size: TreeSize) -> List<Volume> {
  claim result.is_empty() == (every sample in samples { sample.size != size })
  claim every volume: Volume {
    result.count(it => it == volume) == samples.count(it => it == Sample { size, volume })
  }

  samples.filter(sample => sample.size == size).map(sample => sample.volume)
}

fn medians_of(samples: [Sample]) -> Medians {
  claim every size: TreeSize { result.get(size) == median(volumes_at(samples, size)) }

  var medians = Map<TreeSize, Volume>()
  for done, sample in samples {
    invariant every size, middle in medians { median(volumes_at(samples, size)) == middle }
    invariant every earlier in samples[..done] { medians.has(earlier.size) }

    if not medians.has(sample.size) and median(volumes_at(samples, sample.size)) is some(middle) {
      medians[sample.size] = middle
    }
  }

  medians
}

fn covering(samples: [Sample], usual: Extent) -> Extent {
  claim every sample in samples { result.has(sample.size) }

  var extent = usual
  for sample in samples { extent = extent.including(sample.size) }
  extent
}
