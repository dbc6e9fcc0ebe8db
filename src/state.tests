// These tests break each rule in `State.rules` on purpose. The mutations never do, so nothing else
// would notice if a rule were weakened or removed.
import ./helpers { Ridge, day, felled, line }

fn cedar() -> Tree { Tree { details: felled(24, 16, 0.35), revision: "1" } }

fn decided(forester_id: Str, verdict: Verdict = :accepted) -> Tree {
  review = Review { verdict, forester_id, at: Moment.epoch(), details: cedar().details }
  Tree { ..cedar(), revision: "2", status: verdict.status(), last_review: review }
}

fn anns(tree: Tree) -> Private<Tree>? { Private("ann", tree) }

// Fern is a forester, and everyone else is a grower.
fn is_allowed(user_id: Str, before: State, make_edit: fn(edit State)) -> Bool {
  role = if user_id == "fern" { Role.forester } else { Role.grower }
  var after = copy before, tx = saved_state.fake_tx(user_id, Moment.epoch(), role.rank())
  make_edit(edit after)
  saved_state.run_rules(before, after, edit tx)
  tx.broken_rule is none
}

// A tree is none before it's entered, and after it's removed.
fn may_change(user_id: Str, was: Private<Tree>?, now: Private<Tree>?) -> Bool {
  var before = State {}
  if was is some(stored) { before.trees.put("1", stored) }
  is_allowed(user_id, before, current => {
    if now is some(stored) { current.trees.put("1", stored) } else { current.trees.remove("1") }
  })
}

test "only a forester can set someone else's name" {
  expect is_allowed(each("ann", "fern"), State {}, current => current.names.put("ann", "Ann"))
  expect not is_allowed("bo", State {}, current => current.names.put("ann", "Ann"))
}

test "only its grower enters or removes a tree, and it stays theirs" {
  user_id = each("ann", "bo", "fern")
  expect may_change(user_id, none, anns(cedar())) == (user_id == "ann")
  expect may_change(user_id, anns(cedar()), none) == (user_id == "ann")
  expect not may_change(user_id, anns(cedar()), Private("bo", cedar()))
}

test "only a forester accepts or excludes, in their own name" {
  verdict = each(Verdict.accepted, Verdict.excluded("It was hollow."))
  expect may_change("fern", anns(cedar()), anns(decided("fern", verdict)))
  expect not may_change("fern", anns(cedar()), anns(decided("gil", verdict)))
  expect not may_change(
    "ann",
    each(none, anns(cedar())),
    anns(decided(each("ann", "fern"), verdict)),
  )
}

test "a grower can't bring back an acceptance that an edit took away" {
  expect not may_change(
    "ann",
    anns(Tree { ..decided("fern"), status: :waiting }),
    anns(Tree { ..decided("fern"), revision: "3" }),
  )
}

test "only its grower edits a tree, and a new or edited one waits" {
  edited = Tree { ..decided("fern"), details: felled(24, 16, 0.9), revision: "3", status: :waiting }
  expect may_change("ann", anns(decided("fern")), anns(edited))
  expect not may_change(each("bo", "fern"), anns(decided("fern")), anns(edited))

  // Even a forester's own tree can't skip the wait.
  review = Review {
    verdict: :accepted,
    forester_id: "fern",
    at: Moment.epoch(),
    details: edited.details,
  }

  accepted = Private("fern", Tree { ..edited, status: :accepted, last_review: review })
  expect not may_change("fern", none, accepted)
  expect not may_change("fern", Private("fern", decided("fern")), accepted)
}

test "each change gives a tree a later revision" {
  (was, revision) = (decided("fern"), each("1", "2", "3"))
  edited = Tree { ..was, details: felled(24, 16, 0.9), revision, status: :waiting }
  excluded = Tree { ..decided("fern", :excluded("It was hollow.")), revision }
  expect may_change("ann", anns(was), anns(edited)) == (revision == "3")
  expect may_change("fern", anns(was), anns(excluded)) == (revision == "3")
}

test "a new or edited tree was felled in 1900 or later" {
  text = each("1899-12-31", "1900-01-01")
  entered = Tree { ..cedar(), details: Details { ..cedar().details, felled_on: day(text) } }
  edited = Tree { details: Details { ..entered.details, note: "Ridge" }, revision: "2" }
  expect may_change("ann", none, anns(entered)) == (text == "1900-01-01")
  expect may_change("ann", anns(each(cedar(), entered)), anns(edited)) == (text == "1900-01-01")
}

test "a new tree doesn't leave its grower with too many waiting" {
  (waiting, grower) = (each(999, 1000), each("ann", "bo"))
  var before = State {}
  for id in 0..waiting { before.trees.put("{id}", Private("ann", cedar())) }
  before.trees.put("accepted", Private("ann", decided("fern")))
  before.trees.put("excluded", Private("ann", decided("fern", :excluded("It was hollow."))))
  expect is_allowed(grower, before, current => current.trees.put("new", Private(grower, cedar())))
    == (grower == "bo" or waiting == 999)

  edited = Tree { ..decided("fern"), details: felled(24, 16, 0.9), revision: "3", status: :waiting }
  expect is_allowed("ann", before, current => current.trees.put("accepted", Private("ann", edited)))
}

test "a revision is the new id, unless that wouldn't come later" {
  expect ["2", "1", "0"].map(id => cedar().next_revision(id)) == ["2", "1-1", "1-0"]
}

test "only a forester changes the plan" {
  user_id = each("ann", "fern")
  expect is_allowed(user_id, State {}, current => { current.plan = Plan { trees_wanted: 5 } })
    == (user_id == "fern")
}

fn ridge() -> Lot {
  Lot { name: "North ridge", lines: [KeptLine { id: 0, line: line(24, 16) }] }
}

fn sealed(saved: Lot, on: Str = "2027-03-01") -> Lot {
  Lot { ..saved, seal: Seal { day: day(on), member: "Ann", rows: [] } }
}

// Ann's lot is none before it's made, and after it's removed.
fn may_change_lot(user_id: Str, was: Lot?, now: Lot?) -> Bool {
  var before = State {}
  if was is some(saved) { before.add_lot("ann", "1", saved) }
  is_allowed(user_id, before, current => {
    if now is some(saved) {
      current.put_lot("ann", "1", saved)
    } else {
      current.remove_lot("ann", "1")
    }
  })
}

test "only its member makes, changes or removes a lot" {
  user_id = each("ann", "bo", "fern")
  expect may_change_lot(user_id, none, ridge()) == (user_id == "ann")
  expect may_change_lot(user_id, ridge(), Lot { ..ridge(), name: "South" }) == (user_id == "ann")
  expect may_change_lot(user_id, ridge(), none) == (user_id == "ann")
  expect not is_allowed(user_id, State {}, current => {
    current.lots.put(("ann", "1"), Private("bo", ridge()))
  })
}

test "a new lot doesn't leave its member with too many" {
  (kept, member) = (each(99, 100), each("ann", "anne"))
  var before = State {}
  for id in 0..kept { before.add_lot("ann", "{id}", ridge()) }
  expect is_allowed(member, before, current => current.add_lot(member, "new", ridge()))
    == (member == "anne" or kept == 99)
}

fn altered_ridges() -> List<Lot> {
  [
    Lot { ..ridge(), name: "South" },
    Lot { ..ridge(), lines: [KeptLine { id: 0, line: line(24, 18) }] },
  ]
}

test "a sealed lot can only be removed" {
  expect may_change_lot("ann", sealed(ridge()), none)
  for now in [ridge(), sealed(ridge(), "2027-03-02")] + altered_ridges().map(it => sealed(it)) {
    expect not may_change_lot("ann", sealed(ridge()), now)
  }
}

test "a lot is sealed with the name and lines that it had" {
  expect may_change_lot("ann", ridge(), sealed(ridge()))
  expect not may_change_lot("ann", none, sealed(ridge()))
  for now in altered_ridges() { expect not may_change_lot("ann", ridge(), sealed(now)) }
}

test "only its member sets, changes or clears a price" {
  user_id = each("ann", "bo", "fern")
  changes: List<(Price?, Price?)> = [(none, 85.5), (85.5, 90), (85.5, none)]
  for (was, now) in changes {
    var before = State {}
    before.set_price("ann", was)
    expect is_allowed(user_id, before, current => current.set_price("ann", now))
      == (user_id == "ann")
  }

  expect not is_allowed(user_id, State {}, current => current.prices.put("ann", Private("bo", 70)))
}
