// What's selected in the table, and what's copied, as it grows and shrinks.
import calls { Edit }
import test_tabs { BrowserTab, css }
import server/scenarios { TestClient, wait }
import ../share/plan { Plan }
import ../share/sizes { Extent }
import ./helpers { Ridge, accept, enter, north_ridge, seen }
import ./main { play }
import ./planning
import ./trees
import ./volumes

with scenarios, test_tabs

fn tile(title: Str) -> Text { css("[role=grid] .tile[aria-label^='{title}:']") }

fn select(tab: BrowserTab, first: Str, last: Str) {
  tab.click(first)
  tab.key_down("shift")
  tab.click(last)
  tab.key_up("shift")
}

// This is none if the clipboard is left as it was.
fn copy_selection(tab: BrowserTab) -> Text? {
  tab.set_clipboard("before")
  tab.press("ctrl+c")
  if tab.copied() == "before" { none } else { tab.copied() }
}

fn outlined(tab: BrowserTab) -> List<Text> { tab.texts(css("td[aria-selected=true] b")) }

fn set_extent(by: TestClient, extent: Extent) {
  was = by.send(Server.volumes.current()).plan
  _ = by.send(Server.planning.update(Edit.of(was, Plan { ..was, extent })))
}

type Growth = narrower_tree | shorter_tree | wider_plan

test "a selection stays on its sizes as the table grows" {
  growth = each(Growth.all)
  play(() => {
    Ridge { ann, fern, .. } = north_ridge()
    tab = ann.open_tab("/")
    select(tab, tile("24 cm × 16 m"), tile("32 cm × 16 m"))
    match growth {
      :narrower_tree => accept(fern, enter(fern, 8, 10, 0.025))
      :shorter_tree => accept(fern, enter(fern, 12, 6, 0.025))
      :wider_plan => set_extent(fern, Extent { narrowest: 8 })
    }

    wait(2s)
    expect copy_selection(tab) == "0.360 estimate suspicious\t0.480 estimate\t0.600\r\n"
    expect outlined(tab) == ["0.360", "0.480", "0.600"]
  })
}

test "a selection stays on its size as the table shrinks" {
  play(() => {
    Ridge { ann, fern, .. } = north_ridge()
    tree_id = enter(fern, 8, 10, 0.025)
    accept(fern, tree_id)
    tab = ann.open_tab("/")
    tab.click(tile("24 cm × 16 m"))
    fern.send(Server.trees.remove(seen(fern, tree_id)))
    wait(2s)
    expect copy_selection(tab) == "0.360 estimate suspicious\r\n"
  })
}

test "once a chosen size has left the table, nothing is copied until the member chooses again" {
  play(() => {
    Ridge { ann, fern, .. } = north_ridge()
    tree_id = enter(fern, 8, 10, 0.025)
    accept(fern, tree_id)
    tab = ann.open_tab("/")
    tab.click(tile("8 cm × 10 m"))
    fern.send(Server.trees.remove(seen(fern, tree_id)))
    wait(2s)
    expect copy_selection(tab) is none
    tab.click(tile("20 cm × 16 m"))
    expect copy_selection(tab) == "0.240\r\n"
  })
}
