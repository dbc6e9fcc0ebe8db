import server/scenarios { anonymous }
import ./account { joined, signed_in }
import ./helpers { accept, day, enter, felled, forester, remeasure, seen, status_of }
import ./main { play }
import ./review

with scenarios

test "a grower's list has just their own trees, newest first" {
  play(() => {
    (ann, bo) = (joined("ann"), joined("bo"))
    _ = ann.send(Server.trees.add(felled(24, 16, 0.35)))
    _ = bo.send(Server.trees.add(felled(28, 16, 0.48)))
    _ = ann.send(Server.trees.add(felled(32, 18, 0.7)))
    expect ann.send(Server.trees.mine()) == [felled(32, 18, 0.7), felled(24, 16, 0.35)]
    expect anonymous().send(Server.trees.mine()) fails e and e.kind is :signed_out
  })
}

test "a tree can be felled today, but not tomorrow" {
  play(() => {
    (ann, details) = (joined("ann"), felled(24, 16, 0.35))
    _ = ann.send(Server.trees.add(Details { ..details, felled_on: day("2027-03-01") }))
    expect ann.send(Server.trees.add(Details { ..details, felled_on: day("2027-03-02") })) fails e
      and e.message.contains("hasn't come yet")
  })
}

test "any edit makes an accepted tree wait again, but saving it unchanged doesn't" {
  play(() => {
    (ann, fern, was) = (joined("ann"), forester(), felled(24, 16, 0.35))
    id = ann.send(Server.trees.add(was))
    accept(fern, id)
    _ = ann.send(Server.trees.update(id, Edit.of(was, was)))
    expect status_of(ann, id) == :accepted

    now = each(felled(24.1, 16, 0.35), felled(24, 16, 0.351), Details {
      ..was,
      note: "By the stream",
    })

    _ = ann.send(Server.trees.update(id, Edit.of(was, now)))
    expect status_of(ann, id) == :waiting and ann.send(Server.trees.one(id)).details == now
  })
}

test "an edit can't move the felling to a day that hasn't come" {
  play(() => {
    (ann, was) = (joined("ann"), felled(24, 16, 0.35))
    change = Edit.of(was, Details { ..was, felled_on: day("2999-01-01") })
    expect ann.send(Server.trees.update(ann.send(Server.trees.add(was)), change)) fails e
      and e.message.contains("hasn't come yet")
  })
}

test "only its grower can edit or remove a tree" {
  play(() => {
    ann = joined("ann")
    id = enter(ann, 24, 16, 0.35)
    editing = Server.trees.update(id, Edit.of(felled(24, 16, 0.35), felled(24, 16, 0.9)))
    removing = Server.trees.remove(seen(ann, id))
    for other in [forester(), signed_in("admin")] {
      expect not other.send(Server.trees.one(id)).may_change
      expect other.send(editing) fails e and e.message.contains("Only the grower")
      expect other.send(removing) fails e and e.message.contains("Only the grower")
    }

    bo = joined("bo")
    expect bo.send(editing) fails e and e.kind is :not_found
    expect bo.send(removing) fails e and e.kind is :not_found
    ann.send(removing)
    expect ann.send(Server.trees.mine()).is_empty()
  })
}

test "a tree that was edited, even back again, isn't accepted or removed from an old screen" {
  play(() => {
    (ann, fern) = (joined("ann"), forester())
    id = enter(ann, 24, 16, 0.35)
    as_it_was = seen(fern, id)
    remeasure(ann, id, 3.5)
    remeasure(ann, id, each(3.5, 0.35))
    expect fern.send(Server.review.accept(as_it_was)) fails e and e.code == "changed_elsewhere"
    expect ann.send(Server.trees.remove(as_it_was)) fails e and e.code == "changed_elsewhere"
  })
}
