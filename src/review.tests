import server/scenarios
import ./account { joined }
import ./helpers { enter, forester, seen, status_of }
import ./main { play }
import ./trees

with scenarios

test "a tree waits until a forester decides, and they can change their mind" {
  play(() => {
    (ann, fern) = (joined("ann"), forester())
    id = enter(ann, 24, 16, 0.35)
    expect status_of(ann, id) == :waiting
    fern.send(Server.review.accept(seen(fern, id)))
    expect status_of(ann, id) == :accepted

    fern.send(Server.review.exclude(seen(fern, id), "It was hollow."))
    tree = ann.send(Server.trees.one(id))
    expect tree.status == :excluded and tree.last_review?.forester == "fern"
    expect tree.last_review?.verdict == Verdict.excluded("It was hollow.")
  })
}

test "a grower can't decide on their own tree, or open another's" {
  play(() => {
    (ann, bo) = (joined("ann"), joined("bo"))
    id = enter(ann, 24, 16, 0.35)
    expect ann.send(Server.review.accept(seen(ann, id))) fails e and e.kind is :forbidden
    expect ann.send(Server.review.exclude(seen(ann, id), "No.")) fails e and e.kind is :forbidden
    expect bo.send(Server.review.accept(seen(ann, id))) fails e and e.kind is :not_found
    expect bo.send(Server.trees.one(id)) fails e and e.kind is :not_found
    expect status_of(ann, id) == :waiting
  })
}

test "a decision that arrives late doesn't undo a newer one" {
  play(() => {
    (ann, fern) = (joined("ann"), forester())
    id = enter(ann, 24, 16, 0.35)
    late = Server.review.accept(seen(fern, id))
    fern.send(Server.review.exclude(seen(fern, id), "It was hollow."))
    expect fern.send(late) fails e and e.message.contains("changed since you saw it")
    expect status_of(ann, id) == :excluded
  })
}
