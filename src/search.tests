// Searching the lists.
import test_tabs { BrowserTab, css }
import server/scenarios
import ../share/lot { Count }
import ../share/measures { Height, Volume, Width }
import ./helpers { Ridge, accept, enter, line, north_ridge, play, sealing, signed_in }
import ./lot_lines
import ./lots

with scenarios, test_tabs

// Gives that column of each row that's found.
fn search(tab: BrowserTab, words: Str, column: Int = 1) -> List<Text> {
  tab.type("Search", words)
  tab.texts(css("tbody td:nth-child({column}):not([colspan])"))
}

test "a size to measure is found as it's written" {
  play(() => {
    tab = north_ridge().ann.open_tab("/to-measure")
    for words in ["24 cm × 16 m", "24 16"] { expect search(tab, words) == ["24 cm × 16 m"] }
    expect search(tab, "24 cm").count(size => size.starts_with("24 cm")) == 7
    expect search(tab, "99 cm").is_empty()
  })
}

test "a tree is found by its size or its volume, as they're written" {
  is_forester = each(false, true)
  play(() => {
    Ridge { ann, fern, .. } = north_ridge()
    _ = [enter(ann, 40, 20, 1.255), enter(ann, 31, 18.2, 0.64)]
    tab = if is_forester { fern.open_tab("/review/all") } else { ann.open_tab("/trees") }
    for words in ["40.0 cm × 20.0 m", "1.255 m³", "40.0 20.0", "1.255"] {
      expect search(tab, words) == ["40.0 cm × 20.0 m"]
    }
  })
}

test "a lot is found by its total, or as not sealed" {
  play(() => {
    Ridge { ann, id, .. } = north_ridge()
    ann.send(sealing(ann, ann.send(Server.lots.duplicate(id))))
    tab = ann.open_tab("/lots")
    expect search(tab, "Not sealed", column: 4) == ["Not sealed"]
    for words in ["6.660 m³", "North ridge"] {
      expect search(tab, words, column: 4) == ["Sealed on Mar 1, 2027", "Not sealed"]
    }

    for words in ["Mar 1, 2027", "2027-03-01"] {
      expect search(tab, words, column: 4) == ["Sealed on Mar 1, 2027"]
    }
  })
}

// Reads these parts of the first rows off the screen, and searches for each.
fn expect_found_as_shown(tab: BrowserTab, address: Str, parts: [Text]) {
  tab.visit(address)
  for part in parts {
    tab.type("Search", "")
    shown = tab.texts(part)
    expect not shown.is_empty()
    for words in shown[..min(shown.size, 2)] {
      tab.type("Search", words)
      expect tab.texts(part).has(words)
    }
  }
}

type Felled = List<(Width, Height, Volume, Count)> where 1 <= it.size <= 2

test "any row is found by its size, volume, total or seal, as its list shows them" (
  felled: Felled,
) {
  set_time_limit(5m)
  play(() => {
    fern = signed_in("admin")
    for i, (width, height, volume, count) in felled {
      accept(fern, enter(fern, width, height, volume))
      id = fern.send(Server.lots.add("Lot"))
      fern.send(Server.lot_lines.add(id, line(width, height, count).typed()))
      if i == 1 { fern.send(sealing(fern, id)) }
    }

    tab = fern.open_tab("/trees")
    for address in ["/trees", "/review/all"] {
      expect_found_as_shown(tab, address, [css("td a"), css("td:nth-child(2)")])
    }

    expect_found_as_shown(tab, "/lots", [css(".total strong"), css("td:nth-child(4)")])
    expect_found_as_shown(tab, "/to-measure", [css("td a")])
  })
}
