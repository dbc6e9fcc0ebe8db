// When a try at sealing is stopped, so that its member can look again.
import test_tabs { BrowserTab, css }
import server/scenarios { wait }
import ./helpers { Ridge, accept, enter, north_ridge, set_price }
import ./main { play }

with scenarios, test_tabs

fn add_line(tab: BrowserTab, width: Str, height: Str) {
  tab.type("Width (cm)", width)
  tab.type("Height (m)", height)
  tab.click("Add the line")
}

// Tries until the lot is sealed, and returns how many of the tries were stopped.
fn stops_before_sealed(tab: BrowserTab) -> Int {
  for stops in 0..3 {
    tab.click("Seal")
    tab.click("Seal it")
    wait(1s)
    if tab.has_text(css("hgroup"), "Sealed on") { return stops }
    expect tab.has_text(css("#notices"), "has changed since")
  }

  panic("the lot can't be sealed")
}

fn total(tab: BrowserTab) -> List<Text> { tab.texts(css(".total strong, .total .value")) }

test "a seal is stopped once by an old change, though the member has removed a line since" {
  set_time_limit(5m)
  pause = each(11m, 24h)
  play(() => {
    Ridge { ann, fern, id, .. } = north_ridge()
    tab = ann.open_tab("/lots/{id}")
    accept(fern, enter(fern, 40, 16, 1))
    wait(pause)
    tab.click("Remove line 1")
    expect stops_before_sealed(tab) == 1 and total(tab) == ["7.460 m³"]
  })
}

test "a seal is stopped once by a tree that's accepted while a line is on its way" {
  play(() => {
    Ridge { ann, fern, id, .. } = north_ridge()
    tab = ann.open_tab("/lots/{id}")
    tab.set_network(each(:late_request(2s), :late_reply(2s)))
    add_line(tab, "20", "16")
    accept(fern, enter(fern, 40, 16, 1))
    wait(5s)
    expect stops_before_sealed(tab) == 1 and total(tab) == ["10.100 m³"]
  })
}

test "a seal is stopped once by a price that's changed while a line is on its way" {
  play(() => {
    Ridge { ann, id, .. } = north_ridge()
    set_price(ann, 85.5)
    tab = ann.open_tab("/lots/{id}")
    tab.set_network(each(:late_request(2s), :late_reply(2s)))
    add_line(tab, "20", "16")
    set_price(ann, 70)
    wait(5s)
    expect stops_before_sealed(tab) == 1
    expect total(tab) == ["6.900 m³", "Value 483.00 at 70.00 per m³"]
  })
}

test "a seal isn't stopped by the member's own lines, or a tree that leaves the tally as it was" {
  play(() => {
    Ridge { ann, fern, id, .. } = north_ridge()
    tab = ann.open_tab("/lots/{id}")
    add_line(tab, "20", "16")
    tab.click("Remove line 1")
    accept(fern, enter(fern, 56, 28, 3.5))
    wait(11m)
    expect stops_before_sealed(tab) == 0 and total(tab) == ["4.500 m³"]
  })
}
