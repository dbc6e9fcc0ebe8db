// The screens for lots.
import test_tabs { BrowserTab, css }
import server/scenarios { becomes_true }
import ./account { joined }
import ./helpers { Ridge, accept, enter, forester, north_ridge }
import ./main { play }

with scenarios, test_tabs

const first_total =
  "6.660 m³ 3.120 m³ estimated 1.620 m³ suspicious incomplete: 4 trees with no figure"

fn expect_first_tally(tab: BrowserTab) {
  expect tab.texts(css(".summary")) == ["Total for 25 trees {first_total}"]
  expect tab.texts(css(".parts > div")) == [
    "Measured 14 trees 3.540 m³",
    "Estimated 7 trees 3.120 m³",
    "No figure 4 trees",
    "Suspicious 5 trees 1.620 m³",
  ]

  expect tab.texts(css(".tally tbody tr")) == [
    "20 cm × 16 m 11 0.240 m³ measured 2.640 m³",
    "24 cm × 16 m 2 0.360 m³ estimate suspicious 0.720 m³",
    "24 cm × 18 m 3 0.300 m³ measured suspicious 0.900 m³",
    "28 cm × 16 m 5 0.480 m³ estimate 2.400 m³",
    "36 cm × 16 m 4 no figure",
  ]
}

test "the list and a lot's screen give its total, with all that qualifies it" {
  play(() => {
    Ridge { ann, fern, .. } = north_ridge()
    tab = ann.open_tab("/")
    tab.click("My lots")
    expect tab.texts(css("td")) == ["North ridge", "25 trees", first_total, "Not sealed"]
    tab.click("North ridge")
    expect tab.texts(css("hgroup")) == ["North ridge ann · Not sealed"]
    expect_first_tally(tab)

    accept(fern, enter(fern, 40, 16, 1))
    expect becomes_true(15s, () => {
      tab.texts(css(".total")) == ["9.860 m³ 6.320 m³ estimated 1.620 m³ suspicious"]
    })
  })
}

test "a member starts a lot, which has nothing and isn't incomplete" {
  play(() => {
    tab = joined("ann").open_tab("/lots")
    expect tab.is_visible("You haven't started a lot yet.")
    tab.type("Name of a new lot", "a".repeat(61))
    tab.click("Start the lot")
    expect tab.is_visible("Enter a name of up to 60 characters.")

    tab.type("Name of a new lot", "South slope")
    tab.click("Start the lot")
    expect tab.texts(css("h1, .summary")) == ["South slope", "Total for 0 trees 0.000 m³"]
    tab.click("My lots")
    expect tab.texts(css("td")) == ["South slope", "0 trees", "0.000 m³", "Not sealed"]
  })
}
