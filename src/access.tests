// That nobody can see or change what's another's.
import calls { Edit, Seen }
import server/access_test { Customer }
import server/scenarios { Reply, TestClient, anonymous }
import server/two_worlds
import ../share/sizes { TreeSize }
import ../share/statement { ShownLot }
import ../share/tree { Details }
import ./helpers {
  Ridge, accept, correction, enter, felled, forester, invited, joined, kept_line, line, north_ridge,
  play, remeasure, removal, sealing, seen, set_price, signed_in,
}
import ./lot_lines
import ./lots
import ./people
import ./review
import ./trees
import ./volumes

// This fails if a user can see or change what's another's, or use what's only for staff. It finds
// each export by itself. What the app is meant to share is listed here.
test "each route keeps users apart" with scenarios {
  set_time_limit(5m)
  access_test.run(play, set_up_users, [
    :shared("/_calls/reset/*"),
    :shared("/_calls/volumes/*"),
  ])
}

// The test above lets a `:shared` route send anything. This one plays a scene twice, changing only
// a secret, and fails if any route then sends an outsider something different.
test "only a forester can tell what a member's email address is" with scenarios {
  set_time_limit(5m)
  two_worlds.run(play, worlds => {
    (admin, (bo, _)) = (signed_in("admin"), invited("bo"))
    _ = worlds.secretly_either(
      owner: admin,
      outsiders: [bo, anonymous()],
      () => admin.post_call(Server.people.invite("Ann", "ann@example.com", :grower)),
      () => admin.post_call(Server.people.invite("Ann", "amy@example.com", :grower)),
    )
    look_around(bo)
  })
}

test "a grower can't tell what's in another's tree that isn't accepted" with scenarios {
  set_time_limit(5m)
  two_worlds.run(play, worlds => {
    (ann, bo) = (joined("ann"), joined("bo"))
    _ = worlds.secretly_either(
      owner: ann,
      outsiders: [copy bo, anonymous()],
      () => ann.post_call(Server.trees.add(felled(24, 16, 0.35))),
      () => ann.post_call(Server.trees.add(felled(90, 40, 11))),
    )
    look_around(bo)
  })
}

// `waiting_count` has nothing of a grower's own in it, so the first test has nothing to compare
// there. This one fails if it, or any other route, lets a grower count another's trees.
test "a grower can't tell that another has a waiting or excluded tree" with scenarios {
  set_time_limit(5m)
  is_excluded = each(false, true)
  two_worlds.run(play, worlds => {
    (ann, bo, fern) = (joined("ann"), joined("bo"), forester())
    _ = worlds.secretly(owner: fern, outsiders: [copy bo, anonymous()], () => {
      id = enter(ann, 24, 16, 0.35)
      if is_excluded {
        fern.send(Server.review.exclude(seen(fern, id), "It was hollow."))
      }

      ann.post_call(Server.trees.one(id))
    })

    look_around(bo)
  })
}

test "a grower can't tell the note or the exact size of another's accepted tree" with scenarios {
  set_time_limit(5m)
  two_worlds.run(play, worlds => {
    (ann, bo, fern) = (joined("ann"), joined("bo"), forester())
    (id, was) = (enter(ann, 24, 16, 0.35), felled(24, 16, 0.35))
    _ = worlds.secretly_either(
      owner: ann,
      outsiders: [copy bo, anonymous()],
      () => ann.post_call(Server.trees.update(id, Edit.of(was, Details { ..was, note: "Ridge" }))),
      () => ann.post_call(Server.trees.update(id, Edit.of(was, felled(25, 15.5, 0.35)))),
    )
    accept(fern, id)
    look_around(bo)
  })
}

test "a grower can't tell whose an accepted tree is" with scenarios {
  set_time_limit(5m)
  two_worlds.run(play, worlds => {
    (ann, bo, cy, fern) = (joined("ann"), joined("bo"), joined("cy"), forester())
    _ = worlds.secretly_either(
      owner: fern,
      outsiders: [copy bo, anonymous()],
      () => enter_and_accept(ann, fern),
      () => enter_and_accept(cy, fern),
    )
    look_around(bo)
  })
}

// The first test lets staff see anyone's data, so these two hold them to the same as a grower.
test "nobody else can tell that a member has a lot or a price, even a forester or an admin"
    with scenarios {
  set_time_limit(20m)
  two_worlds.run(play, worlds => {
    (ann, outsiders) = (joined("ann"), [joined("bo"), forester(), signed_in("admin")])
    _ = worlds.secretly(owner: ann, outsiders: outsiders, () => {
      ann.post_call(Server.lots.one(set_up_lot(ann, "ann")))
    })

    for outsider in outsiders { look_around(outsider) }
  })
}

test "another's lot gets the same answers as one that doesn't exist" with scenarios {
  is_sealed = each(false, true)
  play(() => {
    Ridge { ann, fern, id, .. } = north_ridge()
    if is_sealed { ann.send(sealing(ann, id)) }
    (as_it_was, others) = (ann.send(Server.lots.one(id)), [joined("bo"), fern, signed_in("admin")])
    answers = others.map(other => try_everything(other, as_it_was))
    expect others.all(other => other.send(Server.lots.mine()).is_empty())
    expect ann.send(Server.lots.one(id)) == as_it_was

    ann.send(removal(ann, id))
    when_gone = try_everything(ann, as_it_was)
    expect when_gone.all(((status, _)) => status == 404) and answers.all(it => it == when_gone)
  })
}

fn try_everything(member: TestClient, lot: ShownLot) -> List<(Int, Text)> {
  id = lot.version.id
  replies = [
    member.post_call(Server.lots.one(id)),
    member.post_call(Server.lots.rename(id, Edit.of(lot.name, "Mine"))),
    member.post_call(Server.lots.seal(Seen.of(lot.statement()), 0)),
    member.post_call(Server.lots.duplicate(id)),
    member.post_call(Server.lots.remove(Seen.of(lot.version))),
    member.post_call(Server.lot_lines.add(id, line(24, 16).typed())),
    member.post_call(Server.lot_lines.paste(id, "24 16")),
    member.post_call(correction(id, lot.lines[0], line(24, 16))),
    member.post_call(Server.lot_lines.remove(id, Seen.of(lot.lines[0]))),
  ]

  replies.map(reply => (reply.status(), copy reply.body))
}

fn enter_and_accept(grower: TestClient, by: TestClient) -> Reply {
  by.post_call(Server.review.accept(seen(by, enter(grower, 24, 16, 0.35))))
}

// The table is listed as `:shared` above, but that's only among members.
test "a visitor is refused the table, and the volumes behind it" with scenarios {
  play(() => {
    behind = Server.volumes.behind(TreeSize { width: 24, height: 16 })
    expect anonymous().send(Server.volumes.current()) fails e and e.kind is :signed_out
    expect anonymous().send(behind) fails e and e.kind is :signed_out
  })
}

// These are the calls whose arguments two_worlds can't make up.
fn look_around(outsider: TestClient) {
  remeasure(outsider, enter(outsider, 24, 16, 0.35), 0.4)
  _ = outsider.send(Server.volumes.behind(TreeSize { width: 24, height: 16 }))
  lot_id = set_up_lot(outsider, "bo")
  _ = outsider.send(Server.lots.rename(lot_id, Edit.of("bo's lot", "South slope")))
}

// List what a lower role may use after `except`, so that a route that's added later is refused too.
const only_for_admins = """
  /_calls/people/* except /_calls/people/list /_calls/people/invite /_calls/people/withdraw
  /_calls/people/set_disabled
  """

// This is called for each of two users, on one server. If the test can't make an export work, it
// prints a line to add here, and a release waits for that.
fn set_up_users(name: Str) -> Customer {
  (user, signed_out, admin) = (joined(name), joined("old-{name}"), signed_in("admin"))
  expect signed_out.post("/_calls/sign_out", "").status() == 204
  ((clerk, _), (leaver, leaver_id)) =
    (invited("clerk-{name}", :forester), invited("left-{name}", :forester))
  _ = user.send(Server.trees.add(Details { ..felled(24, 16, 0.35), note: "{name}'s ridge" }))
  _ = set_up_lot(user, name)
  Customer {
    people: [user],
    staff: [copy admin, copy clerk],  // They may see every user's data.
    staff_only: [
      "/_calls/people/*",
      "/_calls/planning/*",
      "/_calls/review/* except /_calls/review/waiting_count",
      "/_calls/tree_lists/everyones",
    ],
    refused: [(signed_out, "/_calls/account/my_name"), (clerk, only_for_admins)],
    leavers: [(leaver, admin.new_call(Server.people.set_disabled(leaver_id, true)))],
  }
}

// Also sets the member's price and makes a sealed copy, and returns the open one's id.
fn set_up_lot(member: TestClient, name: Str) -> Text {
  set_price(member, if name == "ann" { 85.5 } else { 70 })
  id = member.send(Server.lots.add("{name}'s lot"))
  member.send(Server.lot_lines.add(id, line(24, 16).typed()))
  _ = member.send(Server.lot_lines.paste(id, "28 16\n24 16\n90 40"))
  _ = member.send(correction(id, kept_line(member, id, 0), line(24, 18)))
  member.send(Server.lot_lines.remove(id, Seen.of(kept_line(member, id, 1))))
  member.send(sealing(member, member.send(Server.lots.duplicate(id))))
  id
}
