// The table on paper. These see the print styles, and test/sheets.py sees where the sheets end.
import calls { Edit }
import test_tabs { BrowserTab, css }
import server/scenarios
import ../share/cells { Cell }
import ../share/measures { Centimeters }
import ../share/plan { Plan }
import ../share/sizes { Extent, TreeSize }
import ./helpers {
  DrawnStand, accept, accept_drawn_stand, accept_extremes, enter, forester, open_on_paper, play,
  seen, sheet_width, signed_in,
}
import ./planning
import ./trees
import ./volumes

with scenarios, test_tabs

fn headings(first: Int, last: Int) -> Text {
  "Height " + List.filled_by((last - first) / 4 + 1, i => "{first + i * 4} cm").join(" ")
}

fn estimate_sizes(tab: BrowserTab) -> List<(F64, F64)> {
  tab.bounding_boxes(css("td small", text: "estimate")).map(box => (box.width, box.height))
}

test "a wide table prints in bands of 12 widths, as large as a narrow one" {
  play(() => {
    fern = forester()
    accept(fern, enter(fern, 40, 28, 1.6))
    narrow_id = enter(fern, 48, 28, 2.2)
    accept(fern, narrow_id)
    usual_size = estimate_sizes(open_on_paper(fern, "/"))[0]

    fern.send(Server.trees.remove(seen(fern, narrow_id)))
    accept(fern, enter(fern, 152, 28, 19))
    tab = open_on_paper(fern, "/")
    expect estimate_sizes(tab) == List.filled(27, usual_size)
    expect tab.texts(css("thead tr:last-child"))
      == [headings(12, 56), headings(60, 104), headings(108, 152)]
    expect tab.texts(css("tbody tr > :first-child"))
      == List.filled_by(30, i => "{10 + i % 10 * 2} m")
    expect tab.texts(css("tbody tr:last-child > :nth-child(2) b")) == ["4.707", "12.164"]
    expect tab.texts(css("tbody tr:last-child > :nth-child(11) b"))[1] == "10.300"
    expect not tab.overflows_horizontally(css("html"))

    tab.set_printing(false)
    expect tab.texts(css("thead tr:last-child")) == [headings(12, 152)]
  })
}

test "the largest table prints in four bands, and its largest figure is whole" {
  play(() => {
    fern = forester()
    accept_extremes(fern)
    tab = open_on_paper(fern, "/")
    expect tab.texts(css("thead tr:last-child"))
      == [headings(8, 52), headings(56, 100), headings(104, 148), "Height 152 cm"]
    expect tab.texts(css("td .tile")).size == 1073
      and tab.texts(css("td b")) == ["0.005", "100.000"]
    expect not tab.overflows_horizontally(css("html, td, th, .tile"))
  })
}

test "the printout has every estimate on the sheet, with its label" {
  // The usual table and the widest, each with a row that's all estimates between its ends.
  (narrowest, widest) = each((12, 56), (8, 152))
  play(() => {
    fern = forester()
    accept(fern, enter(fern, Centimeters.units(narrowest * 10), 28, 10))
    accept(fern, enter(fern, Centimeters.units(widest * 10), 28, 40))
    tab = open_on_paper(fern, "/")
    labels = tab.texts(css(".tile b + small"))
    expect labels.join(",") == "1 tree,{"estimate,".repeat((widest - narrowest) / 4 - 1)}1 tree"

    frame = tab.bounding_box(css(".sheet"))
    expect frame.x + frame.width <= F64(sheet_width)
    for tile in tab.bounding_boxes(css(".tile:has(b)")) {
      expect tile.x + tile.width <= frame.x + frame.width
    }
  })
}

fn words_for(cell: Cell) -> Text {
  flag = if cell.is_suspicious { " suspicious" } else { "" }
  match cell.figure {
    :measured(volume) => "{volume} {cell.tree_count.with_noun("tree", "trees")}{flag}"
    :estimated(estimate) => "{estimate.volume} estimate{flag}"
    :blank => ""
  }
}

type Column = Int where 2 <= it <= 38

test "any table prints each cell once, with its labels, and at one size" (
  stand: DrawnStand,
  first: Column,
  last: Column,
) {
  set_time_limit(5m)
  play(() => {
    fern = signed_in("admin")
    usual = open_on_paper(fern, "/").bounding_boxes(css("td .tile"))[0]
    extent = Extent {
      narrowest: min(first, last) * 4,
      widest: max(first, last) * 4,
      shortest: 16,
      tallest: 18,
    }

    _ = fern.send(Server.planning.update(Edit.of(Plan {}, Plan { extent })))
    accept_drawn_stand(fern, stand)

    (tab, current) = (open_on_paper(fern, "/"), fern.send(Server.volumes.current()))
    var titles = List<Text>(), words = List<Text>()
    for widths in current.extent.widths().chunks(12) {
      titles.push(headings(widths[0], widths[widths.size - 1]))
      for height in [16, 18] {
        words.push("{height} m")
        words.append(widths.map(width => words_for(current.cell(TreeSize { width, height }))))
      }
    }

    expect tab.texts(css("thead tr:last-child")) == titles
    expect tab.texts(css("tbody tr > *")) == words
    for box in tab.bounding_boxes(css("td .tile")) {
      expect (box.width - usual.width).abs() < 0.1 and box.height == usual.height
    }

    expect not tab.overflows_horizontally(css("html, td, th, .tile"))
  })
}
