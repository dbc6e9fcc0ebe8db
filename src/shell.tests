// The bar above every screen.
import test_tabs
import server/scenarios
import ./helpers { enter, forester, play }

with scenarios, test_tabs

test "a forester's six links fit in the bar at any width" {
  play(() => {
    fern = forester()
    _ = enter(fern, 24, 16, 0.35)
    tab = fern.open_tab("/lots")
    for width in [360, 768, 769, 1088] {
      tab.resize(width, 800)
      last = tab.bounding_box("Review (1)")
      expect last.x + last.width <= F64(width)
        and not last.overlaps(tab.bounding_box("Account: fern"))
    }
  })
}
