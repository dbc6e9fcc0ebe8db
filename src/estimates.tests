import test_tabs { css }
import server/scenarios
import ../share/measures { Centimeters }
import ./helpers { accept, accept_small_stand, enter, forester, open_on_paper, play, sheet_width }

fn size(width: Int, height: Int = 16) -> TreeSize { TreeSize { width, height } }

// These are out of order on purpose, and the 16 m row bends at 28 cm.
fn medians() -> Medians {
  var measured = Map<TreeSize, Volume>()
  measured[size(44)] = 1.3
  measured[size(16)] = 0.15
  measured[size(36, 18)] = 0.85
  measured[size(28)] = 0.5
  measured
}

test "a measured cell keeps its own volume, even off the line between its neighbors" {
  expect figure_at(medians(), size(28)) == :measured(0.5)
}

test "a gap is on the line between the nearest measured cells" {
  volumes = [20, 24, 32, 36, 40].map(width => figure_at(medians(), size(width)).describe())
  expect volumes == ["0.267", "0.383", "0.700", "0.900", "1.100"].map(it => "an estimated {it} m³")
}

test "nothing is estimated past the last measured cell, or from another height" {
  expect figure_at(medians(), each(size(12), size(48), size(32, 18), size(24, 14))) == :blank
  expect figure_at(Map(), size(24)) == :blank
}

test "a line may fall, and half a liter is rounded up" {
  expect along_line(Anchor { width: 20, volume: 0.403 }, Anchor { width: 28, volume: 0.3 }, 24)
    == 0.352
}

// ## Its label
// volumes.tests has the table, the lookup, the chart and the download on a wide screen.

test "the forester's preview labels the estimate that a tree would replace"
    with scenarios, test_tabs {
  play(() => {
    fern = forester()
    accept_small_stand(fern, fern)
    _ = enter(fern, 24, 16, 0.35)
    tab = fern.open_tab("/review")
    tab.resize(each(1280, 390), 800)
    expect tab.texts(css(".effect dd")) == ["0.360 m³ Estimate", "0.350 m³ from 1 tree"]
  })
}

test "the list of sizes to measure labels each estimate, even a suspicious one"
    with scenarios, test_tabs {
  play(() => {
    fern = forester()
    accept_small_stand(fern, fern)
    accept(fern, enter(fern, 28, 20, 0.45))
    tab = fern.open_tab("/to-measure")
    tab.resize(each(1280, 390), 800)
    tab.type("Search", "24 16")
    expect tab.texts(css("td"))[2..] == ["Only estimated", "0.360 m³ Estimate", "3"]
    tab.type("Search", "28 16")
    expect tab.texts(css("td"))[2..] == ["Suspicious figure", "0.480 m³ Estimate", "3"]
  })
}

test "on a phone, the table and the lookup keep their labels" with scenarios, test_tabs {
  play(() => {
    fern = forester()
    accept_small_stand(fern, fern)
    tab = fern.open_tab("/?width=24&height=16")
    tab.resize(390, 800)
    expect tab.texts(css(".tile.estimated :is(b, small)"))
      == ["0.360", "estimate", "0.480", "estimate"]
    expect tab.texts(css(".answer strong, .answer .badge")) == ["0.360 m³", "Estimate"]
  })
}

test "the printout has every estimate on the sheet, with its label" with scenarios, test_tabs {
  // The usual table and the widest, each with a row that's all estimates between its ends.
  (narrowest, widest) = each((12, 56), (8, 152))
  play(() => {
    fern = forester()
    accept(fern, enter(fern, Centimeters.units(narrowest * 10), 28, 10))
    accept(fern, enter(fern, Centimeters.units(widest * 10), 28, 40))
    tab = open_on_paper(fern, "/")
    labels = tab.texts(css(".tile b + small"))
    expect labels.join(",") == "1 tree,{"estimate,".repeat((widest - narrowest) / 4 - 1)}1 tree"

    frame = tab.bounding_box(css(".sheet"))
    expect frame.x + frame.width <= F64(sheet_width)
    for tile in tab.bounding_boxes(css(".tile:has(b)")) {
      expect tile.x + tile.width <= frame.x + frame.width
    }
  })
}
