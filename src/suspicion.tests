// Which figures are flagged, and the screens that explain why.
import test_tabs { css }
import server/scenarios
import ../share/plan { Plan }
import ../share/tree { Details }
import ./helpers { accept, accept_small_stand, enter, felled, forester, joined, play }
import ./tabulate

fn flags_for(trees: [Details]) -> List<Text> {
  cells = tabulate.table_of(trees.map(tree => tree.sample()), Plan {}).cells
  cells.filter(cell => cell.is_suspicious).map(cell => cell.size.title())
}

test "both cells are flagged if a wider or taller one holds less, however far away it is" {
  larger =
    each(felled(28, 16, 0.399), felled(24, 18, 0.399), felled(24, 26, 0.3), felled(60, 30, 0.3))
  expect flags_for([larger, felled(24, 16, 0.4), felled(12, 10, 0.1)])
    == ["24 cm × 16 m", larger.size().title()]
}

test "equal volumes aren't flagged, and nor is a size that's wider but shorter" {
  other = each(felled(28, 16, 0.4), felled(28, 14, 0.1), felled(28, 14, 0.9), felled(25, 16, 0.1))
  expect flags_for([felled(24, 16, 0.4), other]).is_empty()
}

test "the table marks each suspicious figure, and the list has the worst pair first"
    with scenarios, test_tabs {
  play(() => {
    (ann, fern) = (joined("ann"), forester())
    accept_small_stand(ann, fern)
    tab = ann.open_tab("/suspicious")
    expect tab.is_visible("No larger size holds less wood than a smaller one.")

    accept(fern, enter(ann, 28, 20, 0.39))
    tab.reload()
    expect tab.texts(css("td")) == [
      "28 cm × 20 m", "0.390 m³ from 1 tree", "28 cm × 16 m", "0.480 m³ Estimate", "0.090 m³",
      "28 cm × 20 m", "0.390 m³ from 1 tree", "24 cm × 18 m", "0.400 m³ from 1 tree", "0.010 m³",
    ]

    tab.click("28 cm × 16 m")
    expect tab.texts(css(".answer .badge")) == ["Estimate", "Suspicious"]
    expect tab.texts(css(".tile.suspicious b")) == ["0.480", "0.400", "0.390"]
    expect tab.texts(css(".tile.suspicious small")) == ["estimate", "1 tree", "1 tree"]
    expect tab.is_visible("3 suspicious")
    expect tab.texts(css(".conflicts li")) == ["28 cm × 20 m is larger, but holds less: 0.390 m³."]

    tab.click("28 cm × 20 m")
    expect tab.texts(css(".conflicts li")) == [
      "28 cm × 16 m is smaller, but holds more: an estimated 0.480 m³.",
      "24 cm × 18 m is smaller, but holds more: 0.400 m³.",
    ]
  })
}
