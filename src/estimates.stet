// Fills the gaps between measured cells of the same height.
import ../share/figure { Anchor, Estimate, Figure }
import ../share/measures { CubicMeters, Volume }
import ../share/sizes { ColumnWidth, RowHeight, TreeSize }

// The middle volume of each size that has accepted trees.
pub type Medians = Map<TreeSize, Volume>

pub fn figure_at(medians: Medians, size: TreeSize) -> Figure {
  // A size is measured just if it has trees, and then shows their middle volume.
  claim (result is :measured(_)) == medians.has(size)
  claim if result is :measured(volume) { medians.get(size) == volume }

  // A gap is estimated just if there's a measured cell of its height on both sides.
  claim (result is :estimated(_))
    == (not medians.has(size)
      and (any other, _ in medians { other.height == size.height and other.width < size.width })
      and (any other, _ in medians { other.height == size.height and other.width > size.width }))
  claim if result is :estimated(estimate) {
    are_nearest(medians, size, estimate.narrower, estimate.wider)
      and is_on_line(estimate.narrower, estimate.wider, size.width, estimate.volume)
  }

  // An estimate never promises more wood than both of those cells hold, or less.
  claim if result is :estimated(Estimate { volume, narrower, wider }) {
    narrower.volume <= volume <= wider.volume or wider.volume <= volume <= narrower.volume
  }

  if medians.get(size) is some(volume) { return :measured(volume) }
  row = anchors_at(medians, size.height)
  narrower = row.filter(it => it.width < size.width).max_by(it => it.width) else return :blank
  wider = row.filter(it => it.width > size.width).min_by(it => it.width) else return :blank
  :estimated(Estimate { volume: along_line(narrower, wider, size.width), narrower, wider })
}

fn anchors_at(medians: Medians, height: RowHeight) -> List<Anchor> {
  claim every size, volume in medians {
    if size.height == height { result.has(Anchor { width: size.width, volume }) }
  }

  claim every anchor in result {
    medians.get(TreeSize { width: anchor.width, height }) == anchor.volume
  }

  var row = List<Anchor>()
  for size, volume in medians {
    if size.height == height { row.push(Anchor { width: size.width, volume }) }
  }

  row
}

// Each end counts for more as the width gets nearer to it.
fn along_line(narrower: Anchor, wider: Anchor, width: ColumnWidth) -> Volume {
  require narrower.width < width < wider.width
  claim is_on_line(narrower, wider, width, result)
  claim narrower.volume <= result <= wider.volume or wider.volume <= result <= narrower.volume

  span = wider.width - narrower.width
  weighted =
    narrower.volume.units * (wider.width - width) + wider.volume.units * (width - narrower.width)
  CubicMeters.units((2 * weighted + span) / (2 * span))
}

// Both are measured cells of this height, one on each side, with no other between them.
spec fn are_nearest(medians: Medians, size: TreeSize, narrower: Anchor, wider: Anchor) -> Bool {
  narrower.width < size.width < wider.width
    and medians.get(TreeSize { ..size, width: narrower.width }) == narrower.volume
    and medians.get(TreeSize { ..size, width: wider.width }) == wider.volume
    and not (any other, _ in medians {
      other.height == size.height and narrower.width < other.width < wider.width
    })
}

// The volume has risen in proportion to the width, to within half a liter.
spec fn is_on_line(narrower: Anchor, wider: Anchor, width: Int, volume: Volume) -> Bool {
  (run, rise) = (wider.width - narrower.width, wider.volume.units - narrower.volume.units)
  error = (volume.units - narrower.volume.units) * run - (width - narrower.width) * rise
  0 - run < 2 * error <= run
}
