// The table as the server sends it, and the screen where a tree is looked up.
import test_tabs { css }
import server/scenarios { TestClient, anonymous, becomes_true }
import ../share/figure { Figure }
import ./helpers {
  accept, accept_small_stand, enter, forester, joined, open_in, play, remeasure, seen,
}
import ./review
import ./trees

with scenarios

fn figure(reader: TestClient, width: Int, height: Int) -> Figure {
  reader.send(Server.volumes.current()).cell(TreeSize { width, height }).figure
}

test "a cell is the middle of everyone's accepted trees, and no others" {
  play(() => {
    (ann, bo, fern) = (joined("ann"), joined("bo"), forester())
    for id in [enter(ann, 25.9, 16.9, 0.5), enter(bo, 22, 15, 0.3), enter(bo, 24, 16, 0.34)] {
      accept(fern, id)
    }

    _ = enter(ann, 24, 16, 7)
    fern.send(Server.review.exclude(seen(fern, enter(ann, 24, 16, 9)), "That can't be."))

    expect figure(bo, 24, 16) == :measured(0.34)
    expect bo.send(Server.volumes.behind(TreeSize { width: 24, height: 16 })) == [0.3, 0.34, 0.5]
    expect anonymous().send(Server.volumes.current()) fails e and e.kind is :signed_out
  })
}

test "trees with the same numbers each count, and one that's accepted twice counts once" {
  play(() => {
    fern = forester()
    ids = [enter(fern, 24, 16, 0.3), enter(fern, 24, 16, 0.3), enter(fern, 24, 16, 0.5)]
    for id in ids { accept(fern, id) }
    accept(fern, ids[2])
    cell = fern.send(Server.volumes.current()).cell(TreeSize { width: 24, height: 16 })
    expect cell.figure == :measured(0.3) and cell.tree_count == 3
  })
}

test "an edited tree, and the estimates that rest on it, leave the table until it's accepted again" {
  play(() => {
    (ann, fern) = (joined("ann"), forester())
    id = enter(ann, 28, 16, 0.5)
    accept(fern, id)
    accept(fern, enter(ann, 20, 16, 0.2))
    expect figure(ann, 24, 16).describe() == "an estimated 0.350 m³"

    remeasure(ann, id, 0.6)
    expect figure(ann, 28, 16) == :blank and figure(ann, 24, 16) == :blank
    accept(fern, id)
    expect figure(ann, 28, 16) == :measured(0.6)
    expect figure(ann, 24, 16).describe() == "an estimated 0.400 m³"

    ann.send(Server.trees.remove(seen(ann, id)))
    expect figure(ann, 28, 16) == :blank and figure(ann, 24, 16) == :blank
  })
}

test "the table grows to hold the smallest and the largest tree" {
  play(() => {
    fern = forester()
    for id in [enter(fern, 6, 3, 0.005), enter(fern, 150, 60, 40)] { accept(fern, id) }
    expect figure(fern, 8, 4) == :measured(0.005) and figure(fern, 152, 60) == :measured(40)
    expect fern.send(Server.volumes.current()).cells.size == 37 * 29
  })
}

// ## Through the page

test "the table shows each figure in its place, and labels each estimate" with test_tabs {
  play(() => {
    ann = joined("ann")
    tab = ann.open_tab("/")
    expect tab.has_text(css("main"), "The table fills in") and tab.count(css(".tile b")) == 0

    accept_small_stand(ann, forester())
    tab.reload()
    expect tab.texts(css(".tile b")) == ["0.240", "0.360", "0.480", "0.600", "0.400"]
    expect tab.texts(css(".tile b + small"))
      == ["3 trees", "estimate", "estimate", "2 trees", "1 tree"]
    expect tab.texts(css("th"))[3..5] == ["20 cm", "24 cm"]
    expect tab.texts(css("td:nth-child(5) .tile b")) == ["0.360", "0.400"]
    expect tab.texts(css("tr:has(.estimated) .height")) == ["16 m"]
    expect tab.texts(css(".legend b"))[..2] == ["3 measured", "2 estimated"]
    expect tab.has_text(css("hgroup"), "from 6 accepted trees")
  })
}

test "an open table follows what other members do" with test_tabs {
  play(() => {
    (ann, fern, tab) = (joined("ann"), forester(), joined("bo").open_tab("/"))
    id = enter(ann, 24, 16, 0.35)
    accept(fern, id)
    expect becomes_true(15s, () => tab.texts(css(".tile b")) == ["0.350"])
    remeasure(ann, id, 0.4)
    expect becomes_true(15s, () => tab.count(css(".tile b")) == 0)
  })
}

test "a grower looks up a standing tree, by its measurements or by its cell" with test_tabs {
  play(() => {
    ann = joined("ann")
    accept_small_stand(ann, forester())
    (tab, answer) = (ann.open_tab("/"), css(".answer strong, .answer .badge"))
    tab.type("Trunk width (cm)", "26.3")
    tab.type("Height (m)", "15")
    expect tab.is_visible("Nearest size: 28 cm × 16 m")
    expect tab.texts(answer) == ["0.480 m³", "Estimate"]

    tab.click("24 cm × 18 m: 0.400 m³, needs measuring")
    expect tab.texts(answer) == ["0.400 m³", "Measured"] and tab.value("Height (m)") == "18.0"
    tab.press("arrowup")
    tab.press("enter")
    expect tab.texts(answer) == ["0.360 m³", "Estimate"]

    tab.type("Trunk width (cm)", "90")
    expect tab.texts(answer) == ["No figure yet"]
    tab.type("Trunk width (cm)", "900")
    expect tab.has_text(css(".answer"), "Enter a width from 6 to 152 cm")
  })
}

test "a grower looks up a tree with the digits and the decimal mark of their language"
    with test_tabs {
  (language, width, height) = each(("de-DE", "26,3", "15,5"), ("ja-JP", "２６．３", "１５"))
  play(() => {
    accept_small_stand(joined("ann"), forester())
    tab = open_in(language, "/")
    tab.type("Trunk width (cm)", width)
    tab.type("Height (m)", height)
    expect tab.texts(css(".answer strong, .answer .badge")) == ["0.480 m³", "Estimate"]
  })
}

test "a cell says where its figure comes from" with test_tabs {
  play(() => {
    ann = joined("ann")
    accept_small_stand(ann, forester())
    tab = ann.open_tab("/?width=20&height=16")
    expect tab.texts(css(".details li")) == ["0.200", "0.240", "0.900"]
    expect tab.texts(css(".source, .middle")) == ["It's the middle of 3 accepted trees.", "0.240"]

    tab.click("32 cm × 16 m: 0.600 m³, needs measuring")
    expect tab.texts(css(".middle")) == ["0.580", "0.620"]
    tab.click("24 cm × 16 m: an estimated 0.360 m³, needs measuring")
    expect tab.has_text(css(".source"), "from 0.240 m³ at 20 cm to 0.600 m³ at 32 cm")
    tab.click("36 cm × 26 m: no figure, needs measuring")
    expect tab.has_text(css(".source"), "on both sides") and tab.count(css("figure")) == 0
  })
}

test "the chart draws a row to scale, with its estimates hollow" with test_tabs {
  play(() => {
    ann = joined("ann")
    accept_small_stand(ann, forester())
    tab = ann.open_tab("/?width=24&height=16")
    expect tab.texts(css(".scale")) == ["0.0", "0.3", "0.6", "12", "20", "28", "36", "44", "52"]
    expect tab.count(css(".dot")) == 4 and tab.count(css(".dot.estimated")) == 2
    expect tab.count(css(".segment.estimated")) == 3

    // This cell is 3/11 of the way from 34 to 264, and 0.36/0.6 of the way up from 120 to 20.
    expect tab.attribute(css(".ring"), "cx") == "97" and tab.attribute(css(".ring"), "cy") == "60"
  })
}

// ## The first click

// A step's own click would scroll first, so this presses where the cell is, as a person does.
test "the first click on a cell looks it up, though the table runs below the window"
    with test_tabs {
  ((width, height), by_finger) = (each((1366, 650), (390, 800)), each(false, true))
  play(() => {
    fern = forester()
    accept(fern, enter(fern, 20, 16, 0.24))
    (tab, cell) = (fern.open_tab("/"), css("[role=grid] .tile.measured"))
    tab.resize(width, height)
    tab.hover(cell)
    (before, grid) = (tab.bounding_box(cell), tab.bounding_box(css("[role=grid]")))
    expect grid.y + grid.height > F64(height)

    if by_finger { tab.finger_down(cell, 20.0, 20.0) } else { tab.pointer_down() }
    expect tab.bounding_box(cell) == before
    if by_finger { tab.finger_up() } else { tab.pointer_up() }
    expect tab.is_visible("Nearest size: 20 cm × 16 m")

    // The keys go on from that cell.
    tab.press("arrowright")
    tab.press("enter")
    expect tab.is_visible("Nearest size: 24 cm × 16 m")
  })
}

test "the first click finds a cell that's only partly in view" with test_tabs {
  (width, height, title) =
    each((1366, 630, "20 cm × 24 m"), (390, 800, "20 cm × 20 m"), (390, 800, "32 cm × 12 m"))
  play(() => {
    fern = forester()
    accept(fern, enter(fern, 20, 16, 0.24))
    tab = fern.open_tab("/")
    tab.resize(width, height)
    cell = tab.bounding_box(css("[role=grid] [aria-label^='{title}:']"))
    tab.point_at(css("body"), cell.x + 4.0, cell.y + 4.0)
    tab.pointer_down()
    tab.pointer_up()
    expect tab.is_visible("Nearest size: {title}")
  })
}
