// When a lot's screen stops a try at sealing, so that its member can look again. What the server
// refuses is in lots.tests.
import calls { Edit, Seen }
import test_tabs { BrowserTab, css }
import server/scenarios { wait }
import ../share/price { Money }
import ./helpers {
  Ridge, accept, enter, enter_drawn, line, north_ridge, play, seen, set_price, try_to_seal,
}
import ./lot_lines
import ./lots
import ./trees

with scenarios, test_tabs

fn add_line(tab: BrowserTab, width: Str, height: Str) {
  tab.type("Width (cm)", width)
  tab.type("Height (m)", height)
  tab.click("Add the line")
}

fn is_try_stopped(tab: BrowserTab) -> Bool {
  try_to_seal(tab)
  wait(1s)
  if tab.has_text(css("hgroup"), "Sealed on") { return false }
  expect tab.has_text(css("#notices"), "has changed since")
  true
}

// Tries until the lot is sealed, and returns how many of the tries were stopped.
fn stops_before_sealed(tab: BrowserTab) -> Int {
  for stops in 0..3 {
    if not is_try_stopped(tab) { return stops }
  }

  panic("the lot can't be sealed")
}

fn total(tab: BrowserTab) -> List<Text> { tab.texts(css(".total strong, .total .value")) }

// ## What stops a try

type Stage = before_asking | while_asking | in_flight

test "a seal is stopped once if a label changes, and the new tally is shown" {
  stage = each(Stage.all)
  play(() => {
    Ridge { ann, fern, id, .. } = north_ridge()
    (tab, tree_id) = (ann.open_tab("/lots/{id}"), enter(fern, 20, 18, 0.2))
    if stage is :before_asking { accept(fern, tree_id) }
    wait(5s)
    tab.click("Seal")
    if stage is :while_asking { accept(fern, tree_id) }
    wait(5s)
    if stage is :in_flight { tab.set_network(:late_request(1s)) }
    tab.click("Seal it")
    if stage is :in_flight { accept(fern, tree_id) }
    wait(5s)
    expect tab.has_text(css("body"), "has changed since") and tab.is_visible("ann · Not sealed")
    expect tab.texts(css(".parts > div"))[3] == "Suspicious 16 trees 4.260 m³"

    try_to_seal(tab)
    expect tab.is_visible("ann · Sealed on Mar 1, 2027")
  })
}

test "a seal is stopped once if the price changes while it asks" {
  play(() => {
    Ridge { ann, id, .. } = north_ridge()
    set_price(ann, 85.5)
    tab = ann.open_tab("/lots/{id}")
    tab.click("Seal")
    set_price(ann, 200)
    wait(5s)
    tab.click("Seal it")
    expect tab.has_text(css("body"), "has changed since") and tab.is_visible("ann · Not sealed")
    try_to_seal(tab)
    expect tab.is_visible("ann · Sealed on Mar 1, 2027")
    expect tab.texts(css(".total .value")) == ["Value 1,332.00 at 200.00 per m³"]
  })
}

test "a seal is stopped once by an old change, though the member has removed a line since" {
  set_time_limit(5m)
  pause = each(11m, 24h)
  play(() => {
    Ridge { ann, fern, id, .. } = north_ridge()
    tab = ann.open_tab("/lots/{id}")
    accept(fern, enter(fern, 40, 16, 1))
    wait(pause)
    tab.click("Remove line 1")
    expect stops_before_sealed(tab) == 1 and total(tab) == ["7.460 m³"]
  })
}

test "a seal is stopped once by a tree that's accepted while a line is on its way" {
  play(() => {
    Ridge { ann, fern, id, .. } = north_ridge()
    tab = ann.open_tab("/lots/{id}")
    tab.set_network(each(:late_request(2s), :late_reply(2s)))
    add_line(tab, "20", "16")
    accept(fern, enter(fern, 40, 16, 1))
    wait(5s)
    expect stops_before_sealed(tab) == 1 and total(tab) == ["10.100 m³"]
  })
}

test "a seal is stopped once by a price that's changed while a line is on its way" {
  play(() => {
    Ridge { ann, id, .. } = north_ridge()
    set_price(ann, 85.5)
    tab = ann.open_tab("/lots/{id}")
    tab.set_network(each(:late_request(2s), :late_reply(2s)))
    add_line(tab, "20", "16")
    set_price(ann, 70)
    wait(5s)
    expect stops_before_sealed(tab) == 1
    expect total(tab) == ["6.900 m³", "Value 483.00 at 70.00 per m³"]
  })
}

test "a seal is stopped once by a change that has been undone, or whose row she has removed" {
  is_undone = each(false, true)
  play(() => {
    Ridge { ann, fern, id, .. } = north_ridge()
    (tab, tree_id) = (ann.open_tab("/lots/{id}"), enter(fern, 40, 16, 1))
    accept(fern, tree_id)
    wait(5s)
    if is_undone {
      fern.send(Server.trees.remove(seen(fern, tree_id)))
      wait(5s)
    } else {
      tab.click("Remove line 6")
    }

    expect stops_before_sealed(tab) == 1 and total(tab) == ["6.660 m³"]
  })
}

test "a change from before the screen was opened stops nothing, unless Back shows the old tally" {
  goes_back = each(false, true)
  play(() => {
    Ridge { ann, fern, id, .. } = north_ridge()
    tab = ann.open_tab("/lots/{id}")
    tab.click("My lots")
    accept(fern, enter(fern, 40, 16, 1))
    wait(5s)
    if goes_back {
      tab.set_network(:late_reply(1s), only: "/_calls/lots/one")
      tab.back()
      expect total(tab) == ["6.660 m³"]
      wait(5s)
    } else {
      tab.click("North ridge")
    }

    expect stops_before_sealed(tab) == if goes_back { 1 } else { 0 }
    expect total(tab) == ["9.860 m³"]
  })
}

test "a change while the member's two removals wait in turn stops one try, and they stop none" {
  is_changed = each(false, true)
  play(() => {
    Ridge { ann, id, .. } = north_ridge()
    tab = ann.open_tab("/lots/{id}")
    tab.set_network(:late_request(2s))
    tab.click("Remove line 1")
    tab.click("Remove line 6")
    if is_changed { ann.send(Server.lot_lines.add(id, line(20, 16).typed())) }
    wait(5s)
    expect stops_before_sealed(tab) == if is_changed { 1 } else { 0 }
    expect total(tab) == [if is_changed { "4.500 m³" } else { "4.260 m³" }]
  })
}

test "a lot isn't sealed with a line that wasn't on the screen when it asked" {
  play(() => {
    Ridge { ann, id, .. } = north_ridge()
    tab = ann.open_tab("/lots/{id}")
    tab.set_network(:late_request(2s))
    add_line(tab, "20", "16")
    tab.click("Seal")
    wait(5s)
    tab.click("Seal it")
    expect tab.has_text(css("#notices"), "has changed since")
    expect stops_before_sealed(tab) == 0 and total(tab) == ["6.900 m³"]
  })
}

test "a stop waits for its own lot, while a copy is sealed at the first try" {
  play(() => {
    Ridge { ann, fern, id, .. } = north_ridge()
    tab = ann.open_tab("/lots/{id}")
    accept(fern, enter(fern, 40, 16, 1))
    wait(5s)
    expect total(tab) == ["9.860 m³"]
    tab.click("More")
    tab.click("Copy to a new lot")
    expect stops_before_sealed(tab) == 0

    tab.click("My lots")
    tab.click(css("a[href='/lots/{id}']"))
    expect stops_before_sealed(tab) == 1 and total(tab) == ["9.860 m³"]
  })
}

// ## What doesn't

test "a member's own changes on the screen don't stop a seal, which is saved once" {
  play(() => {
    Ridge { ann, id, .. } = north_ridge()
    tab = ann.open_tab("/lots/{id}")
    tab.click("Remove line 6")
    tab.type("Width (cm)", "32")
    tab.type("Height (m)", "16")
    tab.click("Add the line")
    tab.set_network(:lost_reply(1))
    try_to_seal(tab)
    wait(45s)
    expect tab.is_visible("ann · Sealed on Mar 1, 2027")
      and not tab.has_text(css("body"), "is sealed")
    expect tab.texts(css(".total strong")) == ["7.260 m³"]
  })
}

test "a seal isn't stopped by the member's own lines, or a tree that leaves the tally as it was" {
  play(() => {
    Ridge { ann, fern, id, .. } = north_ridge()
    tab = ann.open_tab("/lots/{id}")
    add_line(tab, "20", "16")
    tab.click("Remove line 1")
    accept(fern, enter(fern, 56, 28, 3.5))
    wait(11m)
    expect stops_before_sealed(tab) == 0 and total(tab) == ["4.500 m³"]
  })
}

test "a change elsewhere in the table doesn't stop a seal" {
  play(() => {
    Ridge { ann, fern, id, .. } = north_ridge()
    tab = ann.open_tab("/lots/{id}")
    tab.click("Seal")
    accept(fern, enter(fern, 40, 28, 1.6))
    wait(5s)
    tab.click("Seal it")
    expect tab.is_visible("ann · Sealed on Mar 1, 2027")
  })
}

test "a reload forgets a stop that was due" {
  play(() => {
    Ridge { ann, fern, id, .. } = north_ridge()
    tab = ann.open_tab("/lots/{id}")
    accept(fern, enter(fern, 40, 16, 1))
    wait(5s)
    tab.reload()
    expect stops_before_sealed(tab) == 0 and total(tab) == ["9.860 m³"]
  })
}

test "a refused paste stops nothing, and doesn't hide a line from another device" {
  is_changed = each(false, true)
  play(() => {
    Ridge { ann, id, .. } = north_ridge()
    tab = ann.open_tab("/lots/{id}")
    tab.click("Paste many lines")
    tab.paste("Lines to add", "20 16\n20 99")
    tab.click("Add these lines")
    expect tab.has_text(css(".field-error"), "because of line 2.")
    if is_changed { ann.send(Server.lot_lines.add(id, line(20, 16).typed())) }
    wait(5s)
    expect stops_before_sealed(tab) == if is_changed { 1 } else { 0 }
    expect total(tab) == [if is_changed { "6.900 m³" } else { "6.660 m³" }]
  })
}

// ## The try after one that was stopped

// Presses Seal, lets the change reach the screen behind the question, and expects a stop.
fn stop_while_asking(tab: BrowserTab, change: fn()) {
  tab.click("Seal")
  change()
  wait(5s)
  tab.click("Seal it")
  expect tab.has_text(css("#notices"), "has changed since") and tab.is_visible("ann · Not sealed")
}

test "a tree that stopped a try while it asked stops one more only by being removed" {
  is_removed = each(false, true)
  play(() => {
    Ridge { ann, fern, id, .. } = north_ridge()
    (tab, tree_id) = (ann.open_tab("/lots/{id}"), enter(fern, 40, 16, 1))
    stop_while_asking(tab, () => accept(fern, tree_id))
    expect total(tab) == ["9.860 m³"]
    if is_removed { fern.send(Server.trees.remove(seen(fern, tree_id))) }
    wait(5s)
    expect stops_before_sealed(tab) == if is_removed { 1 } else { 0 }
    expect total(tab) == [if is_removed { "6.660 m³" } else { "9.860 m³" }]
  })
}

test "a price that stopped a try while it asked stops one more by being set back" {
  play(() => {
    Ridge { ann, id, .. } = north_ridge()
    set_price(ann, 85.5)
    tab = ann.open_tab("/lots/{id}")
    stop_while_asking(tab, () => set_price(ann, 70))
    expect total(tab) == ["6.660 m³", "Value 466.20 at 70.00 per m³"]
    set_price(ann, 85.5)
    wait(5s)
    expect stops_before_sealed(tab) == 1
    expect total(tab) == ["6.660 m³", "Value 569.43 at 85.50 per m³"]
  })
}

test "the member's own line stops no more tries, after a tree stopped one while it asked" {
  play(() => {
    Ridge { ann, fern, id, .. } = north_ridge()
    tab = ann.open_tab("/lots/{id}")
    stop_while_asking(tab, () => accept(fern, enter(fern, 40, 16, 1)))
    add_line(tab, "20", "16")
    expect stops_before_sealed(tab) == 0 and total(tab) == ["10.100 m³"]
  })
}

test "the member's own line stops no more tries, after her other device's stopped one" {
  play(() => {
    Ridge { ann, id, .. } = north_ridge()
    tab = ann.open_tab("/lots/{id}")
    stop_while_asking(tab, () => ann.send(Server.lot_lines.add(id, line(20, 16).typed())))
    expect total(tab) == ["6.900 m³"]
    add_line(tab, "20", "16")
    expect stops_before_sealed(tab) == 0 and total(tab) == ["7.140 m³"]
  })
}

test "her line that's on its way through a stopped try stops no more, and hides no later change" {
  set_time_limit(5m)
  is_changed = each(false, true)
  play(() => {
    Ridge { ann, fern, id, .. } = north_ridge()
    tab = ann.open_tab("/lots/{id}")
    accept(fern, enter(fern, 40, 16, 1))
    wait(5s)
    tab.set_network(each(:lost_request(3), :lost_reply(3)))
    add_line(tab, "20", "16")
    expect is_try_stopped(tab) and total(tab) == ["9.860 m³"]
    wait(20s)
    if is_changed { ann.send(Server.lot_lines.add(id, line(20, 16).typed())) }
    wait(5s)
    expect stops_before_sealed(tab) == if is_changed { 1 } else { 0 }
    expect total(tab) == [if is_changed { "10.340 m³" } else { "10.100 m³" }]
  })
}

// ## Any mix of the member's doing and others'

type Own =
  | nothing
  | add
  | paste
  | correct
  | save_line_unchanged
  | remove
  | rename
  | save_name_unchanged
  | cancel_sealing
  | leave_and_return
  | idle

type Small = Int where 0 <= it <= 2

type Other =
  | nothing
  | tree(Small)
  | far_tree
  | last_tree_removed
  | price(Small)
  | line
  | line_removed
  | name
  | name_restored

// Whether the other's change comes before the member's, or while hers or its answer is on its way.
type Timing = before | request_late | reply_late

data Step { other: Other, own: Own, timing: Timing, tries_if_changed: Bool }
type Steps = List<Step> where it.size <= 4

fn is_saved(own: Own) -> Bool {
  own is not :nothing | :cancel_sealing | :leave_and_return | :idle
}

// Her lines are 22 m tall, which no drawn tree is, so they neither hide nor bring another's change.
fn do_own(tab: BrowserTab, own: Own, number: Int) {
  match own {
    :nothing => {}
    :add => add_line(tab, "{40 + number * 4}", "22")
    :paste => {
      if not tab.is_visible("Add these lines") { tab.click("Paste many lines") }
      tab.type("Lines to add", "12 22\n16 22 3")
      tab.click("Add these lines")
    }
    :correct | :save_line_unchanged => {
      tab.click("Correct line 7")
      if own is :correct { tab.type(css("#corrected-line"), "{60 + number * 4}") }
      tab.click("Save")
    }
    :remove => tab.click("Remove line 7")
    :rename | :save_name_unchanged => {
      tab.click("More")
      tab.click("Rename")
      if own is :rename { tab.type("Name", "Ridge {number}") }
      tab.click("Save")
    }
    :cancel_sealing => {
      tab.click("Seal")
      tab.click("Cancel")
    }
    :leave_and_return => {
      tab.click("My lots")
      tab.click(css(".row-link"))
    }
    :idle => wait(11m)
  }
}

// Returns whether the lot then reads differently.
fn do_other(edit ridge: Ridge, other: Other) -> Bool {
  (ann, fern, id) = (copy ridge.ann, copy ridge.fern, copy ridge.id)
  was = ann.send(Server.lots.one(id))
  match other {
    :nothing => {}
    :tree(n) => {
      tree_id = enter_drawn(fern, column: 8 + n, row: 8, liters: 600 + n * 200)
      accept(fern, tree_id)
      ridge.tree_ids.push(tree_id)
    }
    :far_tree => accept(fern, enter(fern, 56, 28, 3.5))
    :last_tree_removed => if ridge.tree_ids.pop() is some(tree_id) {
      fern.send(Server.trees.remove(seen(fern, tree_id)))
    }
    :price(n) => set_price(ann, if n > 0 { Money.units(n * 7000) } else { none })
    :line => ann.send(Server.lot_lines.add(id, line(20, 16).typed()))
    :line_removed => if was.lines.last_where(it => it.line == line(20, 16)) is some(kept) {
      ann.send(Server.lot_lines.remove(id, Seen.of(kept)))
    }
    :name => _ = ann.send(Server.lots.rename(id, Edit.of(was.name, "{was.name}!")))
    :name_restored => _ = ann.send(Server.lots.rename(id, Edit.of(was.name, "North ridge")))
  }

  now = ann.send(Server.lots.one(id))
  (now.name, now.rows, now.price) != (was.name, was.rows, was.price)
}

// Its lines from the seventh on are for `do_own` to correct and remove.
fn ridge_with_spare_lines() -> Ridge {
  ridge = north_ridge()
  _ = ridge.ann.send(Server.lot_lines.paste(ridge.id, "20 22\n24 22\n28 22\n32 22"))
  ridge
}

fn expect_stops_for_others_alone(steps: [Step]) {
  var ridge = ridge_with_spare_lines(), is_changed = false
  tab = ridge.ann.open_tab("/lots/{ridge.id}")
  for number, step in steps {
    // Of two names at once, the form would ask which to keep.
    is_clash = step.other is :name | :name_restored and step.own is :rename | :save_name_unchanged
    if step.timing is :before or not is_saved(step.own) or is_clash {
      if do_other(edit ridge, step.other) { is_changed = true }
      wait(2s)
      do_own(tab, step.own, number)
    } else {
      tab.set_network(
        if step.timing is :request_late { :late_request(2s) } else { :late_reply(2s) }
      )
      do_own(tab, step.own, number)
      if do_other(edit ridge, step.other) { is_changed = true }
    }

    wait(5s)
    if is_changed and step.tries_if_changed {
      expect is_try_stopped(tab)
      is_changed = false
    }
  }

  expect stops_before_sealed(tab) == if is_changed { 1 } else { 0 }
}

test "a try is stopped exactly when another's doing has changed the lot since the last" (
  steps: Steps,
) {
  set_time_limit(10m)
  play(() => expect_stops_for_others_alone(steps))
}

test "no doing of the member's stops a seal, or hides another's change" {
  set_time_limit(10m)
  (own, other) = (each(Own.all), each(Other.nothing, Other.tree(2), Other.line))
  timing = each(Timing.before, Timing.request_late)
  play(() => expect_stops_for_others_alone([Step { other, own, timing, tries_if_changed: false }]))
}

// ## Any run of tries, with changes during them

// The other's change comes at `stage`, and the member's own doing comes before she presses Seal.
data Try { other: Other, stage: Stage, own: Own }
type Tries = List<Try> where it.size <= 4

fn name_and_tally(tab: BrowserTab) -> List<Text> {
  tab.texts(css("h1, .total, .parts > div, .tally tbody tr"))
}

// Makes the try, and returns whether it sealed the lot. Any earlier one was stopped, so only this
// one's change can stop it.
fn expect_answer(edit ridge: Ridge, tab: BrowserTab, attempt: Try, number: Int) -> Bool {
  var is_changed = false
  if attempt.stage is :before_asking { is_changed = do_other(edit ridge, attempt.other) }
  wait(2s)
  do_own(tab, attempt.own, number)
  wait(5s)

  on_pressing = name_and_tally(tab)
  tab.click("Seal")
  if attempt.stage is :while_asking { is_changed = do_other(edit ridge, attempt.other) }
  wait(5s)
  if attempt.stage is :in_flight { tab.set_network(:late_request(1s)) }
  tab.click("Seal it")
  if attempt.stage is :in_flight { is_changed = do_other(edit ridge, attempt.other) }
  wait(5s)

  if is_changed {
    expect tab.has_text(css("#notices"), "has changed since") and tab.is_visible("ann · Not sealed")
  } else {
    expect tab.has_text(css("hgroup"), "Sealed on") and name_and_tally(tab) == on_pressing
  }

  not is_changed
}

fn expect_each_change_stops_one_try(tries: [Try]) {
  var ridge = ridge_with_spare_lines()
  tab = ridge.ann.open_tab("/lots/{ridge.id}")
  for number, attempt in tries {
    if expect_answer(edit ridge, tab, attempt, number) { return }
  }

  expect stops_before_sealed(tab) == 0
}

test "in any run of tries, each is stopped exactly when it meets a new change of another's" (
  tries: Tries,
) {
  set_time_limit(10m)
  play(() => expect_each_change_stops_one_try(tries))
}

// Each kind of change, and what undoes it.
const undoings: List<(Other, Other)> = [
  (:tree(2), :last_tree_removed), (:price(1), :price(0)), (:line, :line_removed),
  (:name, :name_restored),
]

test "whenever a change stopped a try, undoing it stops one more, and her own line stops none" {
  set_time_limit(10m)
  ((change, undoing), stage, is_undone) = (each(undoings), each(Stage.all), each(false, true))
  stopped = Try { other: change, stage, own: :nothing }
  next = if is_undone {
    Try { other: undoing, stage: :before_asking, own: each(Own.nothing, Own.add) }
  } else {
    Try { other: :nothing, stage: :before_asking, own: :add }
  }

  play(() => expect_each_change_stops_one_try([stopped, next]))
}

test "no doing of the member's stops the try after a stopped one" {
  set_time_limit(10m)
  stopped = Try { other: :tree(2), stage: each(Stage.while_asking, Stage.in_flight), own: :nothing }
  next = Try { other: :nothing, stage: :before_asking, own: each(Own.all) }
  play(() => expect_each_change_stops_one_try([stopped, next]))
}
