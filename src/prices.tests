// A member's price, and the values of their lots.
import tasks
import test_tabs { BrowserTab, css }
import server/scenarios { TestClient, anonymous, becomes_true, kill, start }
import ./helpers {
  Ridge, accept, enter, joined, north_ridge, open_in, play, play_on_saved, price_of, sealing,
  set_price, sheet_width, signed_in, try_to_seal,
}
import ./lot_lines
import ./lots

with scenarios, test_tabs

const field = "My price per m³"
const rule = "Enter a price from 0.01 to 99,999.99, with at most two decimals."

fn save_price(tab: BrowserTab, typed: Str) {
  tab.type(field, typed)
  tab.click("Save the price")
}

test "a member starts with no price, and sets, changes and clears one on a phone" {
  play(() => {
    ann = joined("ann")
    tab = ann.open_tab("/lots")
    tab.resize(390, 800)
    expect tab.value(field) == "" and not tab.is_visible("Clear the price")
    for (typed, shown) in [("0.01", "0.01"), ("99,999.99", "99999.99"), ("85.5", "85.50")] {
      save_price(tab, typed)
      expect tab.value(field) == shown and price_of(ann)?.text() == shown
    }

    if each(false, true) { tab.click("Clear the price") } else { save_price(tab, "") }
    expect tab.value(field) == "" and price_of(ann) is none
    expect anonymous().send(Server.prices.mine()) fails e and e.kind is :signed_out
  })
}

test "anything else is refused, whether it's typed or sent, and the price stays" {
  play(() => {
    ann = joined("ann")
    set_price(ann, 85.5)
    tab = ann.open_tab("/lots")
    for (typed, sent, reason) in [
      ("0", "0", rule),
      ("-1", "-1", rule),
      ("100000", "100000", rule),
      ("85.555", "85.555", "at most 2 digits after the point"),
      ("ninety", `"ninety"`, "must be a number"),
    ] {
      save_price(tab, typed)
      expect tab.texts(css(".field-error")) == [rule] and tab.value(field) == typed
      reply = ann.post("/_calls/prices/update", "\{\"change\":\{\"was\":85.5,\"now\":{sent}}}")
      expect reply.status() == 400 and reply.contains(reason)
      expect price_of(ann) == 85.5
    }
  })
}

test "where a comma marks a decimal, a third decimal isn't read as thousands" {
  play(() => {
    (ann, tab) = (joined("ann"), open_in("de", "/lots"))
    save_price(tab, "85,5")
    save_price(tab, each("85.555", "85,555"))
    expect tab.texts(css(".field-error")) == [rule] and price_of(ann) == 85.5
  })
}

test "a price with a point for thousands is refused, even in German" {
  play(() => {
    (ann, tab) = (joined("ann"), open_in("de", "/lots"))
    save_price(tab, "1.332,00")
    expect tab.texts(css(".field-error")) == [rule] and price_of(ann) is none
    save_price(tab, "1332,00")
    expect price_of(ann) == 1332
  })
}

test "a price doesn't overwrite one from the member's other device" {
  play(() => {
    ann = joined("ann")
    set_price(ann, 85.5)
    tab = ann.open_tab("/lots")
    tab.type(field, "90")
    set_price(ann, 70)
    tab.click(each("Save the price", "Clear the price"))
    expect tab.has_text(css("body"), "while you were editing") and price_of(ann) == 70
  })
}

test "of two devices that set a price at once just one does, and another member's is apart" {
  play(() => {
    (ann, bo) = (joined("ann"), joined("bo"))
    callers = [copy ann, copy ann, copy bo]
    wanted: List<Price?> = [80, 90, 70]
    replies = simulate(only: [], () => {
      tasks.map_index(3, i => callers[i].post_call(Server.prices.update(Edit.of(none, wanted[i]))))
    })

    winner = if replies[0].status() == 200 { 0 } else { 1 }
    expect replies.map(reply => reply.status() == 200) == [winner == 0, winner == 1, true]
    expect price_of(ann) == wanted[winner] and price_of(bo) == 70
  })
}

// ## Values

fn values(tab: BrowserTab) -> List<Text> { tab.texts(css(".total .value")) }

fn values_at(tab: BrowserTab, address: Str) -> List<Text> {
  tab.visit(address)
  values(tab)
}

fn lot_of(member: TestClient, lines: Str) -> Text {
  id = member.send(Server.lots.add("Another"))
  _ = member.send(Server.lot_lines.paste(id, lines))
  id
}

fn download(tab: BrowserTab) -> Text {
  tab.click("Download")
  tab.downloads().last()?.text() else panic("nothing was downloaded")
}

const first_value = "Value 569.43 at 85.50 per m³"

test "a lot has its value in the list, on its screen and on paper, until the price is cleared" {
  play(() => {
    Ridge { ann, id, .. } = north_ridge()
    tab = ann.open_tab("/lots/{id}")
    (first_tally, first_file) = (tab.texts(css(".tally tr")), download(tab))
    expect not tab.screen().contains("Value") and values_at(tab, "/lots").is_empty()
    save_price(tab, "85.5")
    expect values(tab) == [first_value]

    kill()
    start([])
    expect values_at(tab, "/lots") == [first_value]
    expect values_at(tab, "/lots/{id}") == [first_value]
    expect tab.texts(css(".tally tr")) == first_tally and download(tab) == first_file
    tab.set_printing(true)
    expect tab.texts(css(".total")) == [
      "6.660 m³ 3.120 m³ estimated 1.620 m³ suspicious incomplete: 4 trees with no figure {first_value}",
    ]
    tab.set_printing(false)

    empty_id = ann.send(Server.lots.add("Empty"))
    expect values_at(tab, "/lots/{empty_id}") == ["Value 0.00 at 85.50 per m³"]
    expect values_at(tab, "/lots") == ["Value 0.00 at 85.50 per m³", first_value]
    tab.click("Clear the price")
    expect values(tab).is_empty()
    for lot_id in [id, empty_id] { expect values_at(tab, "/lots/{lot_id}").is_empty() }
  })
}

test "a value has two decimals and commas, and a refused price leaves it as it was" {
  play(() => {
    tab = north_ridge().ann.open_tab("/lots")
    for (typed, shown) in [
      ("92.25", "614.39 at 92.25"),
      ("85.52", "569.56 at 85.52"),
      ("0.01", "0.07 at 0.01"),
      ("200", "1,332.00 at 200.00"),
      ("85.5", "569.43 at 85.50"),
    ] {
      save_price(tab, typed)
      expect values(tab) == ["Value {shown} per m³"]
    }

    for typed in ["0", "-1", "85.555", "100000", "ninety"] {
      save_price(tab, typed)
      expect values(tab) == [first_value]
    }
  })
}

test "every open lot's value follows the table and the price" {
  play(() => {
    Ridge { ann, fern, .. } = north_ridge()
    set_price(ann, 85.5)
    _ = lot_of(ann, "32 16 10")
    tab = ann.open_tab("/lots")
    expect values(tab) == ["Value 513.00 at 85.50 per m³", first_value]
    accept(fern, enter(fern, 40, 16, 1))
    expect becomes_true(15s, () => {
      values(tab) == ["Value 513.00 at 85.50 per m³", "Value 843.03 at 85.50 per m³"]
    })

    save_price(tab, "90")
    expect values(tab) == ["Value 540.00 at 90.00 per m³", "Value 887.40 at 90.00 per m³"]
  })
}

test "a price is only its member's, and values only their lots" {
  play(() => {
    Ridge { ann, fern, id, .. } = north_ridge()
    set_price(ann, 85.5)
    bo = joined("bo")
    for other in [copy bo, fern, signed_in("admin")] {
      tab = other.open_tab("/lots/{lot_of(other, "20 16 10")}")
      expect values(tab).is_empty()
        and values_at(tab, "/lots").is_empty()
        and tab.value(field) == ""
      tab.visit("/lots/{id}")
      expect not tab.received_text().contains("85.5")
    }

    set_price(bo, 70)
    expect values(bo.open_tab("/lots")) == ["Value 168.00 at 70.00 per m³"]
    expect values(ann.open_tab("/lots")) == [first_value]
  })
}

test "a sealed lot keeps its value or its lack of one, and its copy follows the price" {
  play(() => {
    Ridge { ann, id, .. } = north_ridge()
    unpriced_id = ann.send(Server.lots.duplicate(id))
    ann.send(sealing(ann, unpriced_id))
    set_price(ann, 85.5)
    tab = ann.open_tab("/lots/{id}")
    try_to_seal(tab)
    _ = ann.send(Server.lots.duplicate(id))

    set_price(ann, 200)
    expect values_at(tab, "/lots") == ["Value 1,332.00 at 200.00 per m³", first_value]
    expect values_at(tab, "/lots/{unpriced_id}").is_empty()
    set_price(ann, none)
    expect values_at(tab, "/lots") == [first_value]
      and values_at(tab, "/lots/{id}") == [first_value]
  })
}

// A scene of commit efc67ca saved this. Ann has a sealed lot of 2.400 m³, and an open copy of it.
const old_lots = embed "old_lots/"

test "of the lots from before there were prices, only an open one gets a value" {
  play_on_saved(old_lots, () => {
    tab = signed_in("ann").open_tab("/lots")
    expect tab.value(field) == "" and tab.texts(css(".total")) == ["2.400 m³", "2.400 m³"]
    save_price(tab, "70")
    expect tab.texts(css("td")) == [
      "North ridge", "10 trees", "2.400 m³ Value 168.00 at 70.00 per m³", "Not sealed",
      "North ridge", "10 trees", "2.400 m³", "Sealed on Mar 1, 2027",
    ]
  })
}

test "the largest value is exact, and isn't cut off on a phone, a laptop or paper" {
  play(() => {
    Ridge { ann, fern, .. } = north_ridge()
    accept(fern, enter(fern, 152, 60, 100))
    id = lot_of(ann, "152 60 999\n".repeat(2000))
    tab = ann.open_tab("/lots")
    save_price(tab, "99999.99")
    for address in ["/lots", "/lots/{id}"] {
      tab.visit(address)
      for width in [320, 390, 1366, sheet_width] {
        tab.resize(width, 800)
        tab.set_printing(width == sheet_width)
        expect values(tab)[0] == "Value 19,979,998,002,000.00 at 99,999.99 per m³"
        box = tab.bounding_box(
          css(".value", text: "Value 19,979,998,002,000.00 at 99,999.99 per m³")
        )
        expect box.x >= 0 and box.x + box.width <= F64(width)

        // At 320 this lot's page scrolls sideways even with no price.
        parts: Str = if width == 320 { "td, .total, .value" } else { "html, td, .total, .value" }
        expect (width, tab.overflows_horizontally(css(parts))) == (width, false)
      }
    }
  })
}
