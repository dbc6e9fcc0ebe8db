// Each screen that quotes the table's figures has to give their labels too. The grid, its printout
// and a lot's tally have tests of their own.
import test_tabs { css }
import server/scenarios
import ../share/cells { Cell }
import ../share/sizes { TreeSize }
import ./helpers { accept, enter_drawn, play, signed_in }
import ./volumes

with scenarios, test_tabs

// These are small, so that trees share cells, leave gaps and raise flags.
type Column = Int where 5 <= it <= 7
type Row = Int where 8 <= it <= 9
type Tenths = Int where 1 <= it <= 4
type Stand = List<(Column, Row, Tenths)> where 2 <= it.size <= 5

fn expect_labels(shown: Str, cell: Cell) {
  expect shown.contains("Suspicious") == cell.is_suspicious
  expect shown.contains("Estimate") == (cell.figure is :estimated(_))
  if cell.figure.volume() is some(volume) { expect shown.contains("{volume} m³") }
}

test "a figure has just the labels that the table gives it, or would" (stand: Stand) {
  set_time_limit(5m)
  play(() => {
    fern = signed_in("admin")
    tab = fern.open_tab("/review")
    for (column, row, tenths) in stand {
      id = enter_drawn(fern, column, row, tenths * 100)
      size = TreeSize { width: column * 4, height: row * 2 }
      tab.reload()
      (now, if_accepted) = (tab.texts(css(".effect dd"))[0], tab.texts(css(".effect dd"))[1])
      expect_labels(now, fern.send(Server.volumes.current()).cell(size))
      accept(fern, id)
      expect_labels(if_accepted, fern.send(Server.volumes.current()).cell(size))
    }

    current = fern.send(Server.volumes.current())
    figures = current.cells.filter(cell => cell.figure is not :blank)
    tab.visit("/to-measure")
    for cell in figures.filter(it => current.plan.need_for(it) is not none) {
      tab.type("Search", "{cell.size.width} {cell.size.height}")
      rows = tab.texts(css("tbody tr")).filter(row => row.starts_with(cell.size.title()))
      expect_labels(rows[0], cell)
    }

    // Its heading labels all of these.
    tab.visit("/suspicious")
    expect tab.texts(css("h1")) == ["Suspicious figures"]
    for title in tab.texts(css("td a")) {
      expect figures.any(cell => cell.size.title() == title and cell.is_suspicious)
    }
  })
}
