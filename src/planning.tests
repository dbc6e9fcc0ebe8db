// The measuring plan, and the sizes that it asks for.
import test_tabs { css }
import server/scenarios
import ../share/sizes { Extent }
import ./helpers { accept_small_stand, forester, joined, north_ridge, play }

with scenarios

test "the sizes to measure are marked in the table, and listed with the most urgent first"
    with test_tabs {
  play(() => {
    ann = joined("ann")
    accept_small_stand(ann, forester())

    // From 10 m up, the rows have 3, 4, 4, 5, 6, 7, 7, 8, 8 and 8 sizes of a likely shape, which
    // makes 60. Five of those have a figure, and one has enough trees.
    tab = ann.open_tab("/?width=32&height=16")
    expect tab.is_visible("59 to measure") and tab.count(css("[role=grid] .wanted")) == 59
    expect tab.is_visible("Wanted: 1 felled tree of this size.")
    tab.click("To measure")
    expect tab.texts(css(".stats dd")) == ["0", "55", "2", "2"]
    expect tab.texts(css("td"))[..5]
      == ["12 cm × 10 m", "10–13.9 cm, 9–10.9 m", "Nothing to go by", "No figure", "3"]

    tab.type("Search", "24 18")
    expect tab.texts(css("td"))[2..] == ["Too few trees", "0.400 m³ from 1 tree", "2"]
  })
}

test "a forester narrows the plan, which changes what's wanted but hides no figure" with test_tabs {
  play(() => {
    fern = forester()
    accept_small_stand(fern, fern)
    tab = fern.open_tab("/to-measure")
    tab.click("Change the plan")
    tab.type("Narrowest", "24")
    tab.type("Widest", "20")
    tab.click("Save")
    expect tab.has_text(css("form"), "from the smaller size to the larger")

    tab.type("Narrowest", "20")
    tab.type("Widest", "24")
    tab.type("Shortest", "16")
    tab.type("Tallest", "18")
    tab.type("Trees wanted of each size", "4")
    tab.click("Save")
    expect tab.texts(css("td a"))
      == ["20 cm × 18 m", "24 cm × 16 m", "20 cm × 16 m", "24 cm × 18 m"]
    expect tab.texts(css("td:last-child")) == ["4", "4", "1", "3"]
    tab.click("Table")
    expect tab.texts(css(".tile b")) == ["0.240", "0.360", "0.480", "0.600", "0.400"]
  })
}

test "the plan's ratios choose which blanks are wanted, and can't cross" with test_tabs {
  play(() => {
    (tab, counts) = (north_ridge().fern.open_tab("/to-measure"), css(".stats > div"))
    expect tab.texts(counts)
      == ["Suspicious figure 2", "Nothing to go by 55", "Only estimated 1", "Too few trees 2"]
    tab.click("Change the plan")
    tab.type("Stoutest (height ÷ width)", "101")
    tab.click("Save")
    expect tab.has_text(css("form"), "The stoutest trees need the lower ratio.")

    tab.type("Stoutest (height ÷ width)", "100")
    tab.click("Save")
    expect tab.texts(counts)
      == ["Suspicious figure 2", "Nothing to go by 5", "Only estimated 1", "Too few trees 2"]
    tab.type("Search", "Nothing to go by")
    expect tab.texts(css("td a"))
      == ["12 cm × 12 m", "16 cm × 16 m", "20 cm × 20 m", "24 cm × 24 m", "28 cm × 28 m"]
  })
}

test "nobody is asked for a tree that's too large to enter" with test_tabs {
  play(() => {
    fern = forester()
    extent = Extent { narrowest: 152, widest: 152, shortest: 60, tallest: 60 }
    _ = fern.send(Server.planning.update(Edit.of(Plan {}, Plan { extent, stoutest: 1 })))
    expect fern.open_tab("/to-measure").texts(css("td"))[..2]
      == ["152 cm × 60 m", "150–152 cm, 59–60 m"]
  })
}

test "a grower can't change the plan" with test_tabs {
  play(() => {
    ann = joined("ann")
    expect not ann.open_tab("/to-measure").is_visible("Change the plan")
    change = Edit.of(Plan {}, Plan { trees_wanted: 1 })
    expect ann.send(Server.planning.update(change)) fails e and e.kind is :forbidden
  })
}
