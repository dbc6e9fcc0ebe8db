// The arithmetic of an estimate. Its label is in labels.tests.

fn size(width: Int, height: Int = 16) -> TreeSize { TreeSize { width, height } }

// These are out of order on purpose, and the 16 m row bends at 28 cm.
fn medians() -> Medians {
  var measured = Map<TreeSize, Volume>()
  measured[size(44)] = 1.3
  measured[size(16)] = 0.15
  measured[size(36, 18)] = 0.85
  measured[size(28)] = 0.5
  measured
}

test "a measured cell keeps its own volume, even off the line between its neighbors" {
  expect figure_at(medians(), size(28)) == :measured(0.5)
}

test "a gap is on the line between the nearest measured cells" {
  volumes = [20, 24, 32, 36, 40].map(width => figure_at(medians(), size(width)).describe())
  expect volumes == ["0.267", "0.383", "0.700", "0.900", "1.100"].map(it => "an estimated {it} m³")
}

test "nothing is estimated past the last measured cell, or from another height" {
  expect figure_at(medians(), each(size(12), size(48), size(32, 18), size(24, 14))) == :blank
  expect figure_at(Map(), size(24)) == :blank
}

test "a line may fall, and half a liter is rounded up" {
  expect along_line(Anchor { width: 20, volume: 0.403 }, Anchor { width: 28, volume: 0.3 }, 24)
    == 0.352
}
