// Accepting and excluding trees, and the preview of what that would do.
import calls { Edit }
import test_tabs { css }
import server/scenarios
import ../share/tree { Details }
import ./helpers {
  Ridge, accept_small_stand, enter, enter_drawn, felled, forester, joined, north_ridge, play, seen,
  signed_in, status_of,
}
import ./trees
import ./volumes

with scenarios

test "a tree waits until a forester decides, and they can change their mind" {
  play(() => {
    (ann, fern) = (joined("ann"), forester())
    id = enter(ann, 24, 16, 0.35)
    expect status_of(ann, id) == :waiting
    fern.send(Server.review.accept(seen(fern, id)))
    expect status_of(ann, id) == :accepted

    fern.send(Server.review.exclude(seen(fern, id), "It was hollow."))
    tree = ann.send(Server.trees.one(id))
    expect tree.status == :excluded and tree.last_review?.forester == "fern"
    expect tree.last_review?.verdict == Verdict.excluded("It was hollow.")
  })
}

test "a grower can't decide on their own tree, or open another's" {
  play(() => {
    (ann, bo) = (joined("ann"), joined("bo"))
    id = enter(ann, 24, 16, 0.35)
    expect ann.send(Server.review.accept(seen(ann, id))) fails e and e.kind is :forbidden
    expect ann.send(Server.review.exclude(seen(ann, id), "No.")) fails e and e.kind is :forbidden
    expect bo.send(Server.review.accept(seen(ann, id))) fails e and e.kind is :not_found
    expect bo.send(Server.trees.one(id)) fails e and e.kind is :not_found
    expect status_of(ann, id) == :waiting
  })
}

test "a decision that arrives late doesn't undo a newer one" {
  play(() => {
    (ann, fern) = (joined("ann"), forester())
    id = enter(ann, 24, 16, 0.35)
    late = Server.review.accept(seen(fern, id))
    fern.send(Server.review.exclude(seen(fern, id), "It was hollow."))
    expect fern.send(late) fails e and e.message.contains("changed since you saw it")
    expect status_of(ann, id) == :excluded
  })
}

test "only a forester is told how many trees are waiting" {
  play(() => {
    (ann, bo, fern) = (joined("ann"), joined("bo"), forester())
    ids = List.filled_by(4, _ => enter(ann, 24, 16, 0.35))
    _ = enter(bo, 24, 16, 0.35)
    fern.send(Server.review.exclude(seen(fern, ids[0]), "It was hollow."))
    for id in ids[1..3] { helpers.accept(fern, id) }
    helpers.remeasure(ann, ids[2], 0.4)

    counting = Server.review.waiting_count()
    expect fern.send(counting) == 3 and signed_in("admin").send(counting) == 3
    expect ann.send(counting) == 0 and bo.send(counting) == 0
    expect scenarios.anonymous().send(counting) fails e and e.kind is :signed_out
  })
}

// These are small, so that trees share cells, leave gaps and raise flags.
type Column = Int where 5 <= it <= 8
type Tenths = Int where 1 <= it <= 6
type Stand = List<(Column, Tenths)> where 1 <= it.size <= 6

test "each preview is what accepting that tree then does" (stand: Stand) {
  set_time_limit(5m)
  play(() => {
    fern = signed_in("admin")
    ids = stand.map(((column, tenths)) => enter_drawn(fern, column, row: 8, liters: tenths * 100))
    for id in ids {
      (queued, before) = (fern.send(Server.review.queue()), fern.send(Server.volumes.current()))
      helpers.accept(fern, id)
      (preview, after) = (queued.first[0], fern.send(Server.volumes.current()))
      size = preview.tree.details.size()
      expect preview.tree.version.id == id
      expect preview.cell_now == before.cell(size) and preview.cell_if_accepted == after.cell(size)
      expect preview.new_flags == flags_in(after).count(it => not flags_in(before).has(it))
    }
  })
}

fn flags_in(made: VolumeTable) -> List<Text> {
  made.cells.filter(cell => cell.is_suspicious).map(cell => cell.size.title())
}

// ## Through the page

test "a forester sees what each tree would do to the table, and decides" with test_tabs {
  play(() => {
    (ann, fern) = (joined("ann"), forester())
    accept_small_stand(ann, fern)
    (sound, light) = (enter(ann, 33, 16, 0.7), enter(ann, 28, 20, 0.39))
    tab = fern.open_tab("/review")
    expect tab.is_visible("Review (2)")
    expect tab.texts(css(".effect dd, .effect p")) == [
      "0.600 m³ from 2 trees", "0.620 m³ from 3 trees", "It would raise no flag.",
      "No figure", "0.390 m³ from 1 tree Suspicious", "It would make 3 figures suspicious.",
    ]

    tab.double_click("Accept 33.0 cm × 16.0 m")
    expect status_of(ann, sound) == :accepted and status_of(ann, light) == :waiting
    tab.click("Exclude 28.0 cm × 20.0 m")
    tab.type("Reason", " ")
    tab.click("Exclude it")
    expect tab.is_visible("Tell the grower why, in up to 300 characters.")
    tab.type("Reason", "The top log is missing.")
    tab.click("Exclude it")
    expect status_of(ann, light) == :excluded and tab.has_text(css(".empty"), "nothing to review")
  })
}

test "a waiting tree isn't blamed for flags that are there already" with test_tabs {
  play(() => {
    fern = forester()
    accept_small_stand(fern, fern)
    helpers.accept(fern, enter(fern, 28, 20, 0.39))
    _ = enter(fern, 28, 20, 0.39)
    tab = fern.open_tab("/review")
    expect tab.texts(css(".effect p")) == ["The cell would still be suspicious."]
  })
}

test "a forester sees that only the note of an accepted tree has changed" with test_tabs {
  play(() => {
    Ridge { ann, fern, .. } = north_ridge()
    (id, was) = (enter(ann, 40, 20, 1.25), felled(40, 20, 1.25))
    helpers.accept(fern, id)
    _ = ann.send(Server.trees.update(id, Edit.of(was, Details { ..was, note: "By the stream" })))
    tab = fern.open_tab("/review")
    expect tab.is_visible("“By the stream”") and tab.is_visible("The note has changed.")
    expect tab.is_visible("Accepted by fern on Mar 1, 2027, and edited since.")
    expect tab.texts(css(".effect dt, .effect dd"))
      == ["Now", "No figure", "If accepted", "1.250 m³ from 1 tree"]
  })
}

test "a long queue shows its first ten trees" with test_tabs {
  play(() => {
    fern = forester()
    for _ in 0..12 { _ = enter(fern, 24, 16, 0.35) }
    tab = fern.open_tab("/review")
    expect tab.count(css(".candidate")) == 10
    expect tab.is_visible("2 more will appear as you decide on these.")
  })
}

test "a forester goes from a cell to a wild tree in it, and takes that out" with test_tabs {
  play(() => {
    fern = forester()
    accept_small_stand(joined("ann"), fern)
    tab = fern.open_tab("/?width=20&height=16")
    tab.click("Review the trees of this size")
    expect tab.texts(css("td:nth-child(2)")) == ["0.240 m³", "0.200 m³", "0.900 m³"]
    tab.click("20.0 cm × 16.0 m")
    expect not tab.is_visible("Edit")
    tab.click("Exclude 20.0 cm × 16.0 m")
    tab.type("Reason", "That's more than a cylinder holds.")
    tab.click("Exclude it")
    tab.click("20 cm × 16 m")
    expect tab.texts(css(".answer strong")) == ["0.220 m³"]
  })
}

test "a grower who opens a forester's screen is told why they can't" with test_tabs {
  play(() => {
    tab = joined("ann").open_tab(each("/review", "/review/all"))
    expect tab.is_visible("Only a forester can review trees.")
  })
}
