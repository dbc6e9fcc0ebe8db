// Making, removing and sealing lots, on the server.
import tasks
import server/scenarios { TestClient, anonymous, kill, start, wait }
import ../share/tree { Details }
import ./helpers {
  Ridge, accept, correction, day, enter, felled, joined, kept_line, line, lines_of, north_ridge,
  north_ridge_lines, old_data, play, play_on_saved, remeasure, removal, sealing, seen, set_price,
  signed_in, total_of,
}
import ./lot_lines
import ./prices
import ./review
import ./trees

with scenarios

fn names(member: TestClient) -> List<Text> {
  member.send(Server.lots.mine()).map(it => copy it.name)
}

test "a member makes, renames and removes lots, which are listed newest first" {
  play(() => {
    ann = joined("ann")
    ids = ["North", "West", "South"].map(name => ann.send(Server.lots.add(name)))
    _ = joined("bo").send(Server.lots.add("East"))
    _ = ann.send(Server.lots.rename(ids[0], Edit.of("North", "North ridge")))
    expect names(ann) == ["South", "West", "North ridge"]
    ann.send(removal(ann, ids[1]))
    expect names(ann) == ["South", "North ridge"]
    expect anonymous().send(Server.lots.mine()) fails e and e.kind is :signed_out
  })
}

// The page wouldn't send these, so the request is written out.
test "a name has 1 to 60 characters" {
  play(() => {
    ann = joined("ann")
    statuses = ["", " ", "a", "🌲".repeat(60), "a".repeat(61)].map(name => {
      ann.post("/_calls/lots/add", "\{\"name\":\"{name}\"}").status()
    })

    expect statuses == [400, 400, 200, 200, 400]
  })
}

test "a lot that has changed since it was seen isn't renamed or removed" {
  play(() => {
    ann = joined("ann")
    id = ann.send(Server.lots.add("North"))
    removing = removal(ann, id)
    _ = ann.send(Server.lots.rename(id, Edit.of("North", "South")))
    expect ann.send(removing) fails e and e.code == "changed_elsewhere"
    expect ann.send(Server.lots.rename(id, Edit.of("North", "West"))) fails e
      and e.code == "changed_elsewhere"
    expect names(ann) == ["South"]
  })
}

test "a lot that was sealed or given a line since it was seen isn't removed" {
  is_sealed = each(false, true)
  play(() => {
    Ridge { ann, id, .. } = north_ridge()
    removing = removal(ann, id)
    ann.send(
      if is_sealed { sealing(ann, id) } else { Server.lot_lines.add(id, line(24, 16).typed()) }
    )
    expect ann.send(removing) fails e and e.code == "changed_elsewhere"
  })
}

test "with 100 lots, a member can't make or copy another until they remove one" {
  play(() => {
    ann = joined("ann")
    ids = List.filled_by(100, i => ann.send(Server.lots.add("Lot {i}")))
    expect ann.send(Server.lots.add("More")) fails e and e.message.contains("keep 100 lots")
    expect ann.send(Server.lots.duplicate(ids[1])) fails e and e.message.contains("keep 100 lots")
    _ = joined("bo").send(Server.lots.add("Bo's"))

    ann.send(removal(ann, ids[0]))
    _ = ann.send(each(Server.lots.add("More"), Server.lots.duplicate(ids[1])))
    expect names(ann).size == 100
  })
}

test "data from before there were lots opens with none, and takes one" {
  play_on_saved(old_data, () => {
    ann = signed_in("ann")
    expect names(ann).is_empty()
    _ = ann.send(Server.lots.add("North ridge"))
    expect names(ann) == ["North ridge"]
  })
}

test "a lot leaves the table as it was" {
  play(() => {
    Ridge { ann, fern, id, .. } = north_ridge()
    ann.send(sealing(ann, ann.send(Server.lots.duplicate(id))))
    with_lots = fern.send(Server.volumes.current())
    for listed in ann.send(Server.lots.mine()) { ann.send(removal(ann, listed.id)) }
    expect fern.send(Server.volumes.current()) == with_lots
  })
}

test "an open lot follows the table" {
  play(() => {
    Ridge { ann, fern, id, tree_ids } = north_ridge()
    wide_id = enter(ann, 40, 16, 1)
    expect total_of(ann, id) == (6.66, [:estimated(3.12), :suspicious(1.62), :incomplete(4)])
    accept(fern, wide_id)
    expect total_of(ann, id) == (9.86, [:estimated(6.32), :suspicious(1.62)])

    was = felled(32, 16, 0.6)
    _ = fern.send(Server.trees.update(tree_ids[1], Edit.of(was, Details { ..was, note: "Bent" })))
    expect total_of(ann, id) == (10.436, [:estimated(6.896), :suspicious(1.684)])
  })
}

// ## Sealing

test "a sealed lot outlasts its felled trees, a restart and any request to change it" {
  play(() => {
    Ridge { ann, fern, id, tree_ids } = north_ridge()
    set_price(ann, 85.5)
    (as_seen, first_line) = (ann.send(Server.lots.one(id)), kept_line(ann, id, 0))
    ann.send(sealing(ann, id))
    sealed = ann.send(Server.lots.one(id))
    expect sealed.statement() == as_seen.statement() and sealed.sealed_on == day("2027-03-01")

    set_price(ann, 90)
    remeasure(fern, tree_ids[0], 0.3)
    fern.send(Server.review.exclude(seen(fern, tree_ids[1]), "It was hollow."))
    expect ann.send(Server.lots.one(id)) == sealed
    for tree_id in tree_ids { fern.send(Server.trees.remove(seen(fern, tree_id))) }
    wait(48h)
    kill()
    start([])

    replies = [
      ann.post_call(Server.lots.rename(id, Edit.of("North ridge", "South"))),
      ann.post_call(sealing(ann, id)),
      ann.post_call(Server.lot_lines.add(id, line(24, 16).typed())),
      ann.post_call(Server.lot_lines.paste(id, "24 16")),
      ann.post_call(correction(id, first_line, line(24, 16))),
      ann.post_call(Server.lot_lines.remove(id, Seen.of(first_line))),
    ]

    expect replies.all(reply => reply.status() == 403 and reply.contains("This lot is sealed"))
    expect ann.send(Server.lots.one(id)) == sealed
    expect total_of(ann, id) == (6.66, [:estimated(3.12), :suspicious(1.62), :incomplete(4)])

    copy_id = ann.send(Server.lots.duplicate(id))
    expect ann.send(Server.lots.mine()).map(it => (copy it.name, it.sealed_on))
      == [("North ridge", none), ("North ridge", day("2027-03-01"))]
    expect lines_of(ann, copy_id) == north_ridge_lines()
    expect total_of(ann, copy_id) == (0, [:incomplete(25)])
    ann.send(Server.lot_lines.add(copy_id, line(24, 16).typed()))
    expect ann.send(Server.lots.one(id)) == sealed

    ann.send(removal(ann, id))
    expect ann.send(Server.lots.mine()).map(it => copy it.id) == [copy_id]
  })
}

test "sealing is refused if a label has changed, though the total hasn't" {
  play(() => {
    Ridge { ann, fern, id, .. } = north_ridge()
    as_seen = sealing(ann, id)
    accept(fern, enter(fern, 20, 18, 0.2))
    expect ann.send(as_seen) fails e and e.code == "changed_elsewhere"
    expect total_of(ann, id) == (6.66, [:estimated(3.12), :suspicious(4.26), :incomplete(4)])
    expect ann.send(Server.lots.mine())[0].totals.suspicious.trees == 16
  })
}

type Difference = added_line | line_in_same_size | new_name | new_figure | now_measured

test "sealing is refused if the name, a line, a figure or its basis differs" {
  difference = each(Difference.all)
  play(() => {
    Ridge { ann, fern, id, .. } = north_ridge()
    as_seen = sealing(ann, id)
    match difference {
      :added_line => ann.send(Server.lot_lines.add(id, line(24, 16).typed()))
      :line_in_same_size => {
        _ = ann.send(correction(id, kept_line(ann, id, 0), line(20.1, 16, 10)))
      }
      :new_name => {
        _ = ann.send(Server.lots.rename(id, Edit.of("North ridge", "South")))
      }
      :new_figure => accept(fern, enter(fern, 24, 18, 0.302))
      :now_measured => accept(fern, enter(fern, 28, 16, 0.48))
    }

    expect ann.send(as_seen) fails e and e.code == "changed_elsewhere"
    expect ann.send(Server.lots.one(id)).sealed_on is none
    ann.send(sealing(ann, id))
  })
}

test "sealing is refused if the price was set, changed or cleared since it was seen" {
  changes: List<(Price?, Price?)> = [(none, 85.5), (85.5, 90), (85.5, none)]
  (was, now) = each(changes)
  play(() => {
    Ridge { ann, id, .. } = north_ridge()
    set_price(ann, was)
    as_seen = sealing(ann, id)
    set_price(ann, now)
    expect ann.send(as_seen) fails e and e.code == "changed_elsewhere"
    set_price(ann, was)
    ann.send(as_seen)
    expect ann.send(Server.lots.one(id)).price == was
  })
}

test "changes that leave the lot reading the same don't stop a seal" {
  play(() => {
    Ridge { ann, fern, id, .. } = north_ridge()
    ann.send(Server.lot_lines.remove(id, Seen.of(kept_line(ann, id, 3))))
    as_seen = sealing(ann, id)

    // Another size, a second tree behind a figure, and a new end for the line under an estimate.
    for tree_id in [
      enter(fern, 40, 28, 1.6),
      enter(fern, 20, 16, 0.24),
      enter(fern, 28, 16, 0.48),
    ] {
      accept(fern, tree_id)
    }

    _ = ann.send(Server.lots.rename(id, Edit.of("North ridge", "South")))
    _ = ann.send(Server.lots.rename(id, Edit.of("South", "North ridge")))
    ann.send(as_seen)
    expect ann.send(Server.lots.one(id)).sealed_on is not none
  })
}

test "a lot with no lines can't be sealed, and nor can a tally that was made up" {
  play(() => {
    Ridge { ann, id, .. } = north_ridge()
    empty_id = ann.send(Server.lots.add("Empty"))
    expect total_of(ann, empty_id) == (0, [])
    expect ann.send(sealing(ann, empty_id)) fails e and e.message.contains("Add a line")

    var forged = ann.send(Server.lots.one(id)).statement()
    forged.rows[4].each = :measured(5)
    expect ann.send(Server.lots.seal(Seen.of(forged), 0)) fails e and e.code == "changed_elsewhere"
  })
}

// A scene starts just after 09:00 UTC.
test "a lot is sealed on the day that it is where its member is" {
  (zone, sealed_on) = each((-600, "2027-02-28"), (-540, "2027-03-01"), (840, "2027-03-01"))
  play(() => {
    Ridge { ann, id, .. } = north_ridge()
    ann.send(sealing(ann, id, zone))
    expect ann.send(Server.lots.one(id)).sealed_on == day(sealed_on)
  })
}

test "if a seal races a new line and a forester, it keeps just what was seen or is refused" {
  play(() => {
    Ridge { ann, fern, id, .. } = north_ridge()
    as_seen = ann.send(Server.lots.one(id)).statement()
    accepting = Server.review.accept(seen(fern, enter(fern, 40, 16, 1)))
    sent = [sealing(ann, id), Server.lot_lines.add(id, line(24, 16).typed()), accepting]
    replies = simulate(only: [], () => {
      tasks.map_index(3, i => if i < 2 { ann.post_call(sent[i]) } else { fern.post_call(sent[i]) })
    })

    (now, is_sealed) = (ann.send(Server.lots.one(id)), replies[0].status() == 200)
    expect (now.sealed_on is not none) == is_sealed and (replies[1].status() == 200) != is_sealed
    expect (now.statement() == as_seen) == is_sealed
  })
}

test "if a seal races a new price, it keeps the one that was seen or is refused" {
  play(() => {
    Ridge { ann, id, .. } = north_ridge()
    set_price(ann, 85.5)
    (as_seen, repricing) = (sealing(ann, id), Server.prices.update(Edit.of(85.5, 90)))
    replies = simulate(only: [], () => {
      tasks.map_index(2, i => if i == 0 {
        ann.post_call(as_seen)
      } else {
        ann.post_call(repricing)
      })
    })

    (now, is_sealed) = (ann.send(Server.lots.one(id)), replies[0].status() == 200)
    expect (now.sealed_on is not none) == is_sealed and replies[1].status() == 200
    expect now.price == if is_sealed { 85.5 } else { 90 }
  })
}
