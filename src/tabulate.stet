// Works out the table from the accepted trees. It's never saved, so it can't fall behind them.
import ../share/cells { Cell, VolumeTable }
import ../share/measures { Volume }
import ../share/plan { Plan }
import ../share/sizes { Extent, TreeSize }
import ../share/tree { Sample }
import ./estimates { Medians, figure_at }
import ./median { median }
import ./suspicion

// The table covers the plan's sizes, and grows to hold any tree outside them.
pub fn table_of(samples: [Sample], plan: Plan) -> VolumeTable {
  medians = medians_of(samples)
  extent = covering(samples, plan.extent)
  cells = extent.sizes().map(size => Cell {
    size,
    figure: figure_at(medians, size),
    tree_count: samples.count(sample => sample.size == size),
  })

  VolumeTable { plan, extent, cells: suspicion.flagged(cells) }
}

pub fn volumes_at(samples: [Sample], size: TreeSize) -> List<Volume> {
  samples.filter(sample => sample.size == size).map(sample => sample.volume)
}

fn medians_of(samples: [Sample]) -> Medians {
  var medians = Map<TreeSize, Volume>()
  for sample in samples {
    if not medians.has(sample.size) and median(volumes_at(samples, sample.size)) is some(middle) {
      medians[sample.size] = middle
    }
  }

  medians
}

fn covering(samples: [Sample], usual: Extent) -> Extent {
  var extent = usual
  for sample in samples { extent = extent.including(sample.size) }
  extent
}
