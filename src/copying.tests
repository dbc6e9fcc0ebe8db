// Selecting and copying the table's cells.
import calls { Edit }
import test_tabs { BrowserTab, css }
import server/scenarios { TestClient, wait }
import ../share/plan { Plan }
import ../share/sizes { Extent, TreeSize }
import ./helpers {
  DrawnStand, Ridge, accept, accept_drawn_stand, accept_extremes, enter, forester, north_ridge,
  play, seen, signed_in,
}
import ./planning
import ./trees
import ./volumes

with scenarios, test_tabs

fn tile(title: Str) -> Text { css("[role=grid] .tile[aria-label^='{title}:']") }

fn select(tab: BrowserTab, first: Str, last: Str) {
  tab.click(first)
  tab.key_down("shift")
  tab.click(last)
  tab.key_up("shift")
}

fn select_by_keys(tab: BrowserTab, first: Str, keys: [Str]) {
  tab.click(first)
  for key in keys { tab.press(key) }
}

// This is none if the clipboard is left as it was.
fn copy_selection(tab: BrowserTab, keys: Str = "ctrl+c") -> Text? {
  tab.set_clipboard("before")
  tab.press(keys)
  if tab.copied() == "before" { none } else { tab.copied() }
}

// ## What's copied

test "copied cells have their figures and their labels" {
  (right, down): (Str, Str) = ("shift+arrowright", "shift+arrowdown")
  play(() => {
    fern = forester()
    for id in [enter(fern, 20, 16, 0.24), enter(fern, 32, 16, 0.6)] { accept(fern, id) }
    tab = fern.open_tab("/")
    select_by_keys(tab, tile("16 cm × 16 m"), [right, right, right, right])
    expect copy_selection(tab) == "\t0.240\t0.360 estimate\t0.480 estimate\t0.600\r\n"
    select_by_keys(tab, tile("20 cm × 16 m"), ["shift+home"])
    expect copy_selection(tab) == "16 m\t\t\t0.240\r\n"

    accept(fern, enter(fern, 24, 18, 0.3))
    tab.reload()
    select_by_keys(tab, tile("20 cm × 16 m"), [right, right, down])
    expect copy_selection(tab)
      == "0.240\t0.360 estimate suspicious\t0.480 estimate\r\n\t0.300 suspicious\t\r\n"
    select_by_keys(tab, tile("24 cm × 14 m"), [down, down, down])
    expect copy_selection(tab) == "\r\n0.360 estimate suspicious\r\n0.300 suspicious\r\n\r\n"
    tab.click(tile("16 cm × 16 m"))
    expect copy_selection(tab) == "\r\n"
  })
}

fn expect_whole_table_copies(reader: TestClient) {
  (current, tab) = (reader.send(Server.volumes.current()), reader.open_tab("/"))
  select_by_keys(tab, tile(current.cells[0].size.title()), ["home", "ctrl+shift+end"])
  text = copy_selection(tab) else panic("nothing was copied")
  lines = text.lines().map(line => line.split('\t').list().map(field => Text(field)))
  expect lines.map(fields => copy fields[0]) == current.extent.heights().map(it => "{it} m")

  copied = lines.flat_map(fields => fields[1..])
  expect copied.size == current.cells.size
  for i, cell in current.cells {
    flag = if cell.is_suspicious { " suspicious" } else { "" }
    expect copied[i] == match cell.figure {
      :measured(volume) => "{volume}{flag}"
      :estimated(estimate) => "{estimate.volume} estimate{flag}"
      :blank => ""
    }
  }
}

test "every cell of any table copies in its place, with its labels" (stand: DrawnStand) {
  set_time_limit(5m)
  play(() => {
    fern = signed_in("admin")
    accept_drawn_stand(fern, stand)
    expect_whole_table_copies(fern)
  })
}

test "the largest table copies whole, even the rows that are out of view" {
  play(() => {
    fern = forester()
    accept_extremes(fern)
    expect_whole_table_copies(fern)
  })
}

// ## As the table grows and shrinks

fn outlined(tab: BrowserTab) -> List<Text> { tab.texts(css("td[aria-selected=true] b")) }

fn set_extent(by: TestClient, extent: Extent) {
  was = by.send(Server.volumes.current()).plan
  _ = by.send(Server.planning.update(Edit.of(was, Plan { ..was, extent })))
}

type Growth = narrower_tree | shorter_tree | wider_plan

test "a selection stays on its sizes as the table grows" {
  growth = each(Growth.all)
  play(() => {
    Ridge { ann, fern, .. } = north_ridge()
    tab = ann.open_tab("/")
    select(tab, tile("24 cm × 16 m"), tile("32 cm × 16 m"))
    match growth {
      :narrower_tree => accept(fern, enter(fern, 8, 10, 0.025))
      :shorter_tree => accept(fern, enter(fern, 12, 6, 0.025))
      :wider_plan => set_extent(fern, Extent { narrowest: 8 })
    }

    wait(2s)
    expect copy_selection(tab) == "0.360 estimate suspicious\t0.480 estimate\t0.600\r\n"
    expect outlined(tab) == ["0.360", "0.480", "0.600"]
  })
}

test "Ctrl+C and Cmd+C copy the new figures of the chosen sizes" {
  play(() => {
    Ridge { ann, fern, .. } = north_ridge()
    tab = ann.open_tab("/")
    select(tab, tile("24 cm × 16 m"), tile("32 cm × 16 m"))
    for id in [enter(fern, 8, 10, 0.025), enter(fern, 28, 16, 0.5)] { accept(fern, id) }
    wait(2s)
    for keys in ["ctrl+c", "meta+c"] {
      expect copy_selection(tab, keys) == "0.370 estimate suspicious\t0.500\t0.600\r\n"
    }
  })
}

test "a selection stays on its size as the table shrinks" {
  play(() => {
    Ridge { ann, fern, .. } = north_ridge()
    tree_id = enter(fern, 8, 10, 0.025)
    accept(fern, tree_id)
    tab = ann.open_tab("/")
    tab.click(tile("24 cm × 16 m"))
    fern.send(Server.trees.remove(seen(fern, tree_id)))
    wait(2s)
    expect copy_selection(tab) == "0.360 estimate suspicious\r\n"
  })
}

type Choice = click | click_at_cursor | keys

test "once a chosen size has left the table, nothing is copied until the member chooses again" {
  play(() => {
    Ridge { ann, fern, .. } = north_ridge()
    tree_id = enter(fern, 8, 10, 0.025)
    accept(fern, tree_id)
    tab = ann.open_tab("/")
    tab.click(tile("8 cm × 10 m"))
    fern.send(Server.trees.remove(seen(fern, tree_id)))
    wait(2s)
    expect copy_selection(tab) is none and tab.has_text(css(".toast"), "Nothing was copied")
    expect tab.count(css("td[aria-selected=true] .tile")) == 0
    match each(Choice.all) {
      :click => {
        tab.click(tile("20 cm × 16 m"))
        expect copy_selection(tab) == "0.240\r\n"
      }
      :click_at_cursor => {
        tab.click(css("td[aria-selected=true]"))
        expect copy_selection(tab) == "10 m\r\n"
      }
      :keys => {
        for key in ["down", "down", "down", "right", "right", "right"] { tab.press(key) }
        expect copy_selection(tab) == "0.240\r\n"
      }
    }
  })
}

test "the keys go on from the same corner after the table has grown" {
  play(() => {
    Ridge { ann, fern, .. } = north_ridge()
    tab = ann.open_tab("/")
    select(tab, tile("32 cm × 18 m"), tile("24 cm × 16 m"))
    accept(fern, enter(fern, 8, 6, 0.025))
    wait(2s)
    tab.press("shift+arrowleft")
    expect outlined(tab) == ["0.240", "0.360", "0.480", "0.600", "0.300"]
    tab.press("shift+arrowdown")
    expect copy_selection(tab) == "\t0.300 suspicious\t\t\r\n"
  })
}

test "keeping a selection doesn't take the focus, or scroll the page" {
  play(() => {
    Ridge { ann, fern, .. } = north_ridge()
    tab = ann.open_tab("/")
    tab.resize(390, 600)
    select(tab, tile("16 cm × 26 m"), tile("12 cm × 28 m"))
    tab.scroll_by(css(".volumes"), 200.0, 0.0)
    tab.click("Height (m)")
    parts = css(".lookup, [role=grid]")
    before = tab.bounding_boxes(parts).map(box => (box.x, box.y))
    accept(fern, enter(fern, 8, 6, 0.025))
    wait(2s)
    expect tab.is_focused("Height (m)")
    expect tab.bounding_boxes(parts).map(box => (box.x, box.y)) == before
  })
}

test "all of a table is still what's copied once it has grown to the largest" {
  play(() => {
    Ridge { ann, fern, .. } = north_ridge()
    tab = ann.open_tab("/")
    tab.click(tile("20 cm × 16 m"))
    tab.press("ctrl+a")
    before = copy_selection(tab)
    expect before?.lines().size == 10
    set_extent(fern, Extent { narrowest: 8, widest: 152, shortest: 4, tallest: 60 })
    wait(2s)
    expect copy_selection(tab) == before
  })
}

// ## Any selection, through any changes

// How many widths or heights a plan has beyond North ridge's trees, on each side.
type Margin = Int where 0 <= it <= 2
data Margins { left: Margin, right: Margin, top: Margin, bottom: Margin }

fn Margins.extent(self) -> Extent {
  Extent {
    narrowest: 20 - @left * 4,
    widest: 32 + @right * 4,
    shortest: 16 - @top * 2,
    tallest: 18 + @bottom * 2,
  }
}

// A cell of the table, counting round. Column 0 has the heights.
type Place = Int where 0 <= it <= 8
data Corner { row: Place, column: Place }

fn Corner.within(self, extent: Extent) -> Corner {
  Corner { row: @row % extent.heights().size, column: @column % (extent.widths().size + 1) }
}

fn Corner.target(self, extent: Extent) -> Text {
  height = extent.heights()[@row]
  if @column == 0 { return css(".height", text: "{height} m") }
  tile("{extent.widths()[@column - 1]} cm × {height} m")
}

fn expect_selection_lasts(first: Margins, from: Corner, to: Corner, later: [Margins]) {
  Ridge { ann, fern, .. } = north_ridge()
  start = first.extent()
  set_extent(fern, start)
  (tab, a, b) = (ann.open_tab("/"), from.within(start), to.within(start))
  select(tab, a.target(start), b.target(start))
  heights = start.heights()[min(a.row, b.row)..=max(a.row, b.row)].map(it => it)
  (left, right) = (min(a.column, b.column), max(a.column, b.column))
  widths = start.widths()[max(left - 1, 0)..right].map(it => it)
  sizes = heights.flat_map(height => widths.map(width => TreeSize { width, height }))

  current = ann.send(Server.volumes.current())
  lines = heights.map(height => {
    figures = widths.map(width => current.cell(TreeSize { width, height }).text())
    (if left == 0 { ["{height} m"] + figures } else { figures }).join("\t") + "\r\n"
  })

  var has_left = false
  for margins in later {
    extent = margins.extent()
    set_extent(fern, extent)
    wait(2s)
    if not heights.all(it => extent.heights().has(it)) or not sizes.all(it => extent.has(it)) {
      has_left = true
    }

    if has_left {
      expect copy_selection(tab) is none
    } else {
      expect copy_selection(tab) == lines.join("")
      expect tab.count(css("td[aria-selected=true] .tile")) == sizes.size
      expect sizes.all(size => {
        tab.count(css("td[aria-selected=true] [aria-label^='{size.title()}:']")) == 1
      })
    }
  }
}

type Later = List<Margins> where 1 <= it.size <= 3

test "a copy has just the chosen sizes, or nothing once one has left" (
  first: Margins,
  from: Corner,
  to: Corner,
  later: Later,
) {
  set_time_limit(10m)
  play(() => expect_selection_lasts(first, from, to, later))
}

test "each kind of selection lasts as the table grows on every side, shrinks and grows again" {
  set_time_limit(10m)
  (from, to) = each(
    (Corner { row: 1, column: 2 }, Corner { row: 2, column: 4 }),
    (Corner { row: 2, column: 4 }, Corner { row: 1, column: 2 }),
    (Corner { row: 1, column: 0 }, Corner { row: 2, column: 3 }),
    (Corner { row: 1, column: 3 }, Corner { row: 1, column: 0 }),
    (Corner { row: 1, column: 0 }, Corner { row: 2, column: 0 }),
    (Corner { row: 0, column: 1 }, Corner { row: 3, column: 1 }),
    (Corner { row: 1, column: 3 }, Corner { row: 3, column: 3 }),
    (Corner { row: 1, column: 6 }, Corner { row: 1, column: 3 }),
  )
  margins = [1, 2, 1, 0, 2].map(n => Margins { left: n, right: n, top: n, bottom: n })
  play(() => expect_selection_lasts(margins[0], from, to, margins[1..]))
}
