import tasks
import test_tabs { BrowserTab, css, open_blank_tab }
import server/scenarios { TestClient, anonymous, becomes_true, kill, start, wait }
import ./account { joined, sign_in_by_form }
import ./helpers { price_of, set_price }
import ./main { play }

with scenarios, test_tabs

const field = "My price per m³"
const rule = "Enter a price from 0.01 to 99,999.99, with at most two decimals."

fn save_price(tab: BrowserTab, typed: Str) {
  tab.type(field, typed)
  tab.click("Save the price")
}

test "a member starts with no price, and sets, changes and clears one on a phone" {
  play(() => {
    ann = joined("ann")
    tab = ann.open_tab("/lots")
    tab.resize(390, 800)
    expect tab.value(field) == "" and not tab.is_visible("Clear the price")
    for (typed, shown) in [("0.01", "0.01"), ("99,999.99", "99999.99"), ("85.5", "85.50")] {
      save_price(tab, typed)
      expect tab.value(field) == shown and price_of(ann)?.text() == shown
    }

    if each(false, true) { tab.click("Clear the price") } else { save_price(tab, "") }
    expect tab.value(field) == "" and price_of(ann) is none
    expect anonymous().send(Server.prices.mine()) fails e and e.kind is :signed_out
  })
}

test "anything else is refused, whether it's typed or sent, and the price stays" {
  play(() => {
    ann = joined("ann")
    set_price(ann, 85.5)
    tab = ann.open_tab("/lots")
    for (typed, sent, reason) in [
      ("0", "0", rule),
      ("-1", "-1", rule),
      ("100000", "100000", rule),
      ("85.555", "85.555", "at most 2 digits after the point"),
      ("ninety", `"ninety"`, "must be a number"),
    ] {
      save_price(tab, typed)
      expect tab.texts(css(".field-error")) == [rule] and tab.value(field) == typed
      reply = ann.post("/_calls/prices/update", "\{\"change\":\{\"was\":85.5,\"now\":{sent}}}")
      expect reply.status() == 400 and reply.contains(reason)
      expect price_of(ann) == 85.5
    }
  })
}

test "where a comma marks a decimal, a third decimal isn't read as thousands" {
  play(() => {
    (ann, tab) = (joined("ann"), open_blank_tab())
    tab.set_language("de")
    tab.visit("/lots")
    sign_in_by_form(tab, "ann", "a-password")
    save_price(tab, "85,5")
    save_price(tab, each("85.555", "85,555"))
    expect tab.texts(css(".field-error")) == [rule] and price_of(ann) == 85.5
  })
}

test "a price doesn't overwrite one from the member's other device" {
  play(() => {
    ann = joined("ann")
    set_price(ann, 85.5)
    tab = ann.open_tab("/lots")
    tab.type(field, "90")
    set_price(ann, 70)
    tab.click(each("Save the price", "Clear the price"))
    expect tab.has_text(css("body"), "while you were editing") and price_of(ann) == 70
  })
}

test "of two devices that set a price at once just one does, and another member's is apart" {
  play(() => {
    (ann, bo) = (joined("ann"), joined("bo"))
    callers = [copy ann, copy ann, copy bo]
    wanted: List<Price?> = [80, 90, 70]
    replies = simulate(only: [], () => {
      tasks.map_index(3, i => callers[i].post_call(Server.prices.update(Edit.of(none, wanted[i]))))
    })

    winner = if replies[0].status() == 200 { 0 } else { 1 }
    expect replies.map(reply => reply.status() == 200) == [winner == 0, winner == 1, true]
    expect price_of(ann) == wanted[winner] and price_of(bo) == 70
  })
}
