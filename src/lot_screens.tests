// The screens for lots. Stopping a seal is in stopped_seal.tests, and values are in prices.tests.
import test_tabs { BrowserTab, css, open_blank_tab }
import server/scenarios { becomes_true, wait }
import ./helpers {
  Ridge, accept, correction, enter, joined, kept_line, line, lines_of, north_ridge,
  north_ridge_lines, open_on_paper, play, ragged_lines, sealing, seen, sheet_width, sign_in_by_form,
  three_lines, try_to_seal,
}
import ./lot_lines
import ./lots
import ./trees

with scenarios, test_tabs

const first_total =
  "6.660 m³ 3.120 m³ estimated 1.620 m³ suspicious incomplete: 4 trees with no figure"

fn expect_first_tally(tab: BrowserTab) {
  expect tab.texts(css(".summary")) == ["Total for 25 trees {first_total}"]
  expect tab.texts(css(".parts > div")) == [
    "Measured 14 trees 3.540 m³",
    "Estimated 7 trees 3.120 m³",
    "No figure 4 trees",
    "Suspicious 5 trees 1.620 m³",
  ]

  expect tab.texts(css(".tally tbody tr")) == [
    "20 cm × 16 m 11 0.240 m³ measured 2.640 m³",
    "24 cm × 16 m 2 0.360 m³ estimate suspicious 0.720 m³",
    "24 cm × 18 m 3 0.300 m³ measured suspicious 0.900 m³",
    "28 cm × 16 m 5 0.480 m³ estimate 2.400 m³",
    "36 cm × 16 m 4 no figure",
  ]
}

test "the list and a lot's screen give its total, with all that qualifies it" {
  play(() => {
    Ridge { ann, fern, .. } = north_ridge()
    tab = ann.open_tab("/")
    tab.click("My lots")
    expect tab.texts(css("td")) == ["North ridge", "25 trees", first_total, "Not sealed"]
    tab.click("North ridge")
    expect tab.texts(css("hgroup")) == ["North ridge ann · Not sealed"]
    expect_first_tally(tab)

    accept(fern, enter(fern, 40, 16, 1))
    expect becomes_true(15s, () => {
      tab.texts(css(".total")) == ["9.860 m³ 6.320 m³ estimated 1.620 m³ suspicious"]
    })
  })
}

test "a member starts a lot, which has nothing and isn't incomplete" {
  play(() => {
    tab = joined("ann").open_tab("/lots")
    expect tab.is_visible("You haven't started a lot yet.")
    tab.type("Name of a new lot", "a".repeat(61))
    tab.click("Start the lot")
    expect tab.is_visible("Enter a name of up to 60 characters.")

    tab.type("Name of a new lot", "South slope")
    tab.click("Start the lot")
    expect tab.texts(css("h1, .summary")) == ["South slope", "Total for 0 trees 0.000 m³"]
    expect tab.is_disabled("Seal")
    tab.click("My lots")
    expect tab.texts(css("td")) == ["South slope", "0 trees", "0.000 m³", "Not sealed"]
  })
}

// ## Lines

test "after a line is added, the form is ready for the next" {
  play(() => {
    ann = joined("ann")
    tab = ann.open_tab("/lots/{ann.send(Server.lots.add("North ridge"))}")
    tab.resize(390, 800)
    for (width, height, count) in [("21.9", "16.9", ""), ("20", "16", "10"), ("20", "16", "")] {
      tab.type("Width (cm)", width)
      tab.type("Height (m)", height)
      if not count.is_empty() { tab.type("Count", count) }
      tab.press("enter")
      expect tab.is_focused("Width (cm)")
      expect ["Width (cm)", "Height (m)", "Count"].all(field => tab.value(field) == "")
    }

    expect tab.texts(css(".lines tbody tr"))
      == ["1 21.9 cm × 16.9 m 1", "2 20.0 cm × 16.0 m 10", "3 20.0 cm × 16.0 m 1"]
    expect tab.is_visible("Added 1 of 20.0 cm × 16.0 m.")

    tab.type("Width (cm)", "5.9")
    tab.type("Height (m)", "16")
    tab.type("Count", "1000")
    tab.click("Add the line")
    expect tab.texts(css(".field-error"))
      == ["Enter a width from 6 to 152 cm.", "Enter a count from 1 to 999."]
  })
}

const count_to_correct = css("dialog [inputmode=numeric]")

test "a member corrects one line, and removes another" {
  play(() => {
    Ridge { ann, id, .. } = north_ridge()
    tab = ann.open_tab("/lots/{id}")
    tab.click("Correct line 1")
    tab.type(count_to_correct, "")
    tab.click("Save")
    tab.click("Remove line 6")
    expect lines_of(ann, id) == [line(20, 16, 1)] + north_ridge_lines()[1..5]
    expect tab.texts(css(".total")) == ["4.500 m³ 3.120 m³ estimated 1.620 m³ suspicious"]
  })
}

test "correcting or removing a line is stopped once if it has changed on another device" {
  is_removing = each(false, true)
  play(() => {
    Ridge { ann, id, .. } = north_ridge()
    tab = ann.open_tab("/lots/{id}")
    if not is_removing {
      tab.click("Correct line 1")
      tab.type(count_to_correct, "12")
    }

    _ = ann.send(correction(id, kept_line(ann, id, 0), line(20.5, 16, 10)))
    expect becomes_true(15s, () => tab.has_text(css(".lines"), "20.5 cm"))
    button: Str = if is_removing { "Remove line 1" } else { "Save" }
    tab.click(button)
    expect lines_of(ann, id)[0] == line(20.5, 16, 10)
    tab.click(button)
    expect lines_of(ann, id)[0] == if is_removing { line(21.9, 16.9) } else { line(20.5, 16, 12) }
  })
}

test "a bad paste keeps its text, and a good one is added once, whatever the network does" {
  play(() => {
    Ridge { ann, id, .. } = north_ridge()
    tab = ann.open_tab("/lots/{id}")
    tab.click("Paste many lines")
    tab.paste("Lines to add", "{three_lines}\n24.25 18")
    tab.click("Add these lines")
    expect tab.has_text(css(".field-error"), "because of line 4. Enter a width")
    expect tab.value("Lines to add") == "{three_lines}\n24.25 18"

    tab.type("Lines to add", "")
    tab.paste("Lines to add", three_lines)
    tab.set_network(each(:lost_request(1), :lost_reply(1), :repeat(5s)))
    tab.click("Add these lines")
    wait(45s)
    expect lines_of(ann, id) == north_ridge_lines() + [line(24.5, 18, 2), line(30, 16)]
    expect tab.texts(css(".summary .muted, .summary strong")) == ["Total for 28 trees", "7.860 m³"]
    expect tab.value("Lines to add") == "" and tab.is_visible("Added 2 lines.")
  })
}

test "a paste with an empty cell before a number adds nothing, and keeps its text" {
  play(() => {
    Ridge { ann, id, .. } = north_ridge()
    tab = ann.open_tab("/lots/{id}")
    tab.click("Paste many lines")
    for (text, number) in [
      ("{ragged_lines}\n24\t\t5", 4),
      ("{ragged_lines}\n24\t \t5", 4),
      ("\t18\t5", 1),
      ("{ragged_lines}\n\t18\t5", 4),
      ("{ragged_lines}\n24\t18\t\t5", 4),
    ] {
      tab.paste("Lines to add", text)
      tab.click("Add these lines")
      expect tab.has_text(css(".field-error"), "line {number}. It has an empty cell")
      expect tab.value("Lines to add") == text and lines_of(ann, id) == north_ridge_lines()
      tab.type("Lines to add", "")
    }

    tab.paste("Lines to add", ragged_lines)
    tab.click("Add these lines")
    expect lines_of(ann, id) == north_ridge_lines() + [line(24, 18, 1), line(20, 16, 2)]
    expect tab.texts(css(".total strong")) == ["7.440 m³"]
  })
}

// ## The whole lot

fn choose(tab: BrowserTab, item: Str) {
  tab.click("More")
  tab.click(item)
}

test "a member renames a lot, and removes it after confirming" {
  play(() => {
    Ridge { ann, id, .. } = north_ridge()
    tab = ann.open_tab("/lots/{id}")
    choose(tab, "Rename")
    tab.type("Name", "South slope")
    tab.click("Save")
    choose(tab, "Remove")
    tab.click("Cancel")
    expect tab.texts(css("h1")) == ["South slope"]

    choose(tab, "Remove")
    tab.click("Remove it")
    expect tab.is_visible("You haven't started a lot yet.")
  })
}

test "a sealed lot's screen stays as it was, and its copy follows the table" {
  play(() => {
    Ridge { ann, fern, id, tree_ids } = north_ridge()
    tab = ann.open_tab("/lots/{id}")
    tab.click("Seal")
    tab.click("Cancel")
    expect tab.is_visible("ann · Not sealed")
    try_to_seal(tab)
    for tree_id in tree_ids { fern.send(Server.trees.remove(seen(fern, tree_id))) }
    tab.reload()
    expect tab.is_visible("ann · Sealed on Mar 1, 2027")
    expect_first_tally(tab)
    expect tab.count(css("main form, .lines td button")) == 0 and not tab.is_visible("Seal")

    choose(tab, "Copy to a new lot")
    expect tab.is_visible("ann · Not sealed") and tab.count(css(".lines tbody tr")) == 6
    tab.click("My lots")
    expect tab.texts(css("td")) == [
      "North ridge",
      "25 trees",
      "0.000 m³ incomplete: 25 trees with no figure",
      "Not sealed",
      "North ridge",
      "25 trees",
      first_total,
      "Sealed on Mar 1, 2027",
    ]
  })
}

test "a link to someone else's lot shows a refusal, even to a forester" {
  play(() => {
    Ridge { fern, id, .. } = north_ridge()
    tab = fern.open_tab("/lots/{id}")
    expect tab.has_text(css("main"), "That lot has been removed, or isn't one of yours.")
    expect not tab.received_text().contains("North ridge")
  })
}

test "the day that a lot was sealed reads the same in another time zone" {
  play(() => {
    Ridge { ann, id, .. } = north_ridge()
    tab = open_blank_tab()
    tab.set_time_zone("Pacific/Honolulu")
    tab.visit("/lots/{id}")
    sign_in_by_form(tab, "ann", "a-password")
    try_to_seal(tab)
    for reader in [tab, ann.open_tab("/lots/{id}")] {
      expect reader.is_visible("ann · Sealed on Feb 28, 2027")
    }
  })
}

// ## On paper, and as a file
//
// test/largest_lots.py sees where the sheets end.

test "a lot prints its name, member, seal, totals and tally, and nothing to press" {
  is_sealed = each(false, true)
  play(() => {
    Ridge { ann, id, .. } = north_ridge()
    if is_sealed { ann.send(sealing(ann, id)) }
    tab = open_on_paper(ann, "/lots/{id}")
    status = if is_sealed { "Sealed on Mar 1, 2027" } else { "Not sealed" }
    expect tab.texts(css("hgroup")) == ["North ridge ann · {status}"]
    expect_first_tally(tab)
    expect tab.texts(css("main button, main input")).is_empty()
    expect not tab.overflows_horizontally(css("html, td, th"))
  })
}

test "a lot downloads as just its tally" {
  play(() => {
    Ridge { ann, id, .. } = north_ridge()
    tab = ann.open_tab("/lots/{id}")
    tab.click("Download")
    expect tab.downloads()[0].name == "North ridge.csv"
    expect tab.downloads()[0].text().lines() == [
      "Width (cm),Height (m),Trees,Each (m3),Volume (m3),Basis,Suspicious",
      "20,16,11,0.240,2.640,measured,no",
      "24,16,2,0.360,0.720,estimate,yes",
      "24,18,3,0.300,0.900,measured,yes",
      "28,16,5,0.480,2.400,estimate,no",
      "36,16,4,,,no figure,no",
    ]
  })
}

test "thousands have commas on a lot's screen and in a search, but not in its download" {
  play(() => {
    ann = north_ridge().ann
    id = ann.send(Server.lots.add("Valley"))
    for _ in 0..2 {
      ann.send(Server.lot_lines.add(id, line(32, 16, 999).typed()))
    }

    tab = ann.open_tab("/lots/{id}")
    expect tab.texts(css(".summary")) == ["Total for 1,998 trees 1,198.800 m³"]
    tab.click("Download")
    expect tab.downloads()[0].text().lines()[1..] == ["32,16,1998,0.600,1198.800,measured,no"]

    tab.click("My lots")
    tab.type("Search", "1,198.800 m³")
    expect tab.texts(css(".row-link")) == ["Valley"]
  })
}

test "a lot downloads whatever its name is" {
  play(() => {
    ann = joined("ann")
    tab = ann.open_tab("/lots/{ann.send(Server.lots.add("../3/4: \"a\\b\" 🌲"))}")
    tab.click("Download")
    expect tab.downloads()[0].text().lines().size == 1
  })
}

test "no figure, label or caveat of the largest lot is cut off, on a phone, a laptop or paper" {
  play(() => {
    Ridge { ann, fern, .. } = north_ridge()
    for tree_id in [
      enter(fern, 152, 58, 100),
      enter(fern, 144, 60, 99),
      enter(fern, 152, 60, 99.5),
    ] {
      accept(fern, tree_id)
    }

    id = ann.send(Server.lots.add("W".repeat(60)))
    text = "6 3 999\n152 60 999\n".repeat(10) + "148 60 999\n".repeat(1980)
    _ = ann.send(Server.lot_lines.paste(id, text))
    (address, parts) =
      each(("/lots", "html, td, .total"), ("/lots/{id}", "html, td, .total, .tally, .lines"))
    tab = ann.open_tab(address)
    for width in [390, 1366, sheet_width] {
      tab.resize(width, 800)
      tab.set_printing(width == sheet_width)
      expect tab.texts(css(".total"))[0]
        == "197,312,490.000 m³ 196,318,485.000 m³ estimated 994,005.000 m³ suspicious incomplete: 9,990 trees with no figure"
      expect (width, tab.overflows_horizontally(css(parts))) == (width, false)
    }
  })
}
