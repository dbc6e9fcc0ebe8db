// Whatever quotes the table's figures has to give their labels too. The table on a wide screen, on
// paper and when copied, and a lot's tally, have theirs tested along with the rest of them.
import test_tabs { css }
import server/scenarios
import ../share/cells { Cell }
import ../share/sizes { TreeSize }
import ./helpers {
  Ridge, accept, accept_small_stand, enter, enter_drawn, forester, north_ridge, play, signed_in,
}
import ./volumes

with scenarios, test_tabs

test "on a phone, the table and the lookup keep their labels" {
  play(() => {
    fern = forester()
    accept_small_stand(fern, fern)
    tab = fern.open_tab("/?width=24&height=16")
    tab.resize(390, 800)
    expect tab.texts(css(".tile.estimated :is(b, small)"))
      == ["0.360", "estimate", "0.480", "estimate"]
    expect tab.texts(css(".answer strong, .answer .badge")) == ["0.360 m³", "Estimate"]
  })
}

test "the downloaded table labels its estimates and its suspicious figures" {
  play(() => {
    fern = forester()
    accept_small_stand(fern, fern)
    accept(fern, enter(fern, 28, 20, 0.45))
    tab = fern.open_tab("/")
    tab.click("Download")
    expect tab.downloads()[0].text().lines() == [
      "Width (cm),Height (m),Volume (m3),Basis,Trees,Suspicious",
      "20,16,0.240,measured,3,no",
      "24,16,0.360,estimate,0,no",
      "28,16,0.480,estimate,0,yes",
      "32,16,0.600,measured,2,no",
      "24,18,0.400,measured,1,no",
      "28,20,0.450,measured,1,yes",
    ]
  })
}

test "the forester's preview labels the estimate that a tree would replace" {
  play(() => {
    fern = forester()
    accept_small_stand(fern, fern)
    _ = enter(fern, 24, 16, 0.35)
    tab = fern.open_tab("/review")
    tab.resize(each(1280, 390), 800)
    expect tab.texts(css(".effect dd")) == ["0.360 m³ Estimate", "0.350 m³ from 1 tree"]
  })
}

test "a suspicious figure is labeled, now and if accepted, on the screen and on paper" {
  play(() => {
    Ridge { ann, fern, .. } = north_ridge()
    _ = [
      enter(ann, 24, 18, 0.5),
      enter(ann, 24, 18, 0.32),
      enter(ann, 24, 16, 0.29),
      enter(ann, 28, 18, 0.2),
    ]
    tab = fern.open_tab("/review")
    for is_printing in [false, true] {
      tab.set_printing(is_printing)
      expect tab.texts(css(".effect dd")) == [
        "0.300 m³ from 1 tree Suspicious", "0.400 m³ from 2 trees",
        "0.300 m³ from 1 tree Suspicious", "0.310 m³ from 2 trees Suspicious",
        "0.360 m³ Estimate Suspicious", "0.290 m³ from 1 tree",
        "No figure", "0.200 m³ from 1 tree Suspicious",
      ]

      expect tab.texts(css(".effect p")) == [
        "It would raise no flag.",
        "The cell would still be suspicious.",
        "It would raise no flag.",
        "It would make 3 figures suspicious.",
      ]
    }
  })
}

test "the list of sizes to measure labels each estimate, even a suspicious one" {
  play(() => {
    fern = forester()
    accept_small_stand(fern, fern)
    accept(fern, enter(fern, 28, 20, 0.45))
    tab = fern.open_tab("/to-measure")
    tab.resize(each(1280, 390), 800)
    tab.type("Search", "24 16")
    expect tab.texts(css("td"))[2..] == ["Only estimated", "0.360 m³ Estimate", "3"]
    tab.type("Search", "28 16")
    expect tab.texts(css("td"))[2..] == ["Suspicious figure", "0.480 m³ Estimate", "3"]
  })
}

// ## Any trees

// These are small, so that trees share cells, leave gaps and raise flags.
type Column = Int where 5 <= it <= 7
type Row = Int where 8 <= it <= 9
type Tenths = Int where 1 <= it <= 4
type Stand = List<(Column, Row, Tenths)> where 2 <= it.size <= 5

fn expect_labels(shown: Str, cell: Cell) {
  expect shown.contains("Suspicious") == cell.is_suspicious
  expect shown.contains("Estimate") == (cell.figure is :estimated(_))
  if cell.figure.volume() is some(volume) { expect shown.contains("{volume} m³") }
}

test "a figure has just the labels that the table gives it, or would" (stand: Stand) {
  set_time_limit(5m)
  play(() => {
    fern = signed_in("admin")
    tab = fern.open_tab("/review")
    for (column, row, tenths) in stand {
      id = enter_drawn(fern, column, row, tenths * 100)
      size = TreeSize { width: column * 4, height: row * 2 }
      tab.reload()
      (now, if_accepted) = (tab.texts(css(".effect dd"))[0], tab.texts(css(".effect dd"))[1])
      expect_labels(now, fern.send(Server.volumes.current()).cell(size))
      accept(fern, id)
      expect_labels(if_accepted, fern.send(Server.volumes.current()).cell(size))
    }

    current = fern.send(Server.volumes.current())
    figures = current.cells.filter(cell => cell.figure is not :blank)
    tab.visit("/to-measure")
    for cell in figures.filter(it => current.plan.need_for(it) is not none) {
      tab.type("Search", "{cell.size.width} {cell.size.height}")
      rows = tab.texts(css("tbody tr")).filter(row => row.starts_with(cell.size.title()))
      expect_labels(rows[0], cell)
    }

    // Its heading labels all of these.
    tab.visit("/suspicious")
    expect tab.texts(css("h1")) == ["Suspicious figures"]
    for title in tab.texts(css("td a")) {
      expect figures.any(cell => cell.size.title() == title and cell.is_suspicious)
    }
  })
}
