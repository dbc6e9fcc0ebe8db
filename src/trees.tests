import server/scenarios { anonymous }
import ./account { joined }
import ./helpers { day, felled }
import ./main { play }

with scenarios

test "a grower's list has just their own trees, newest first" {
  play(() => {
    (ann, bo) = (joined("ann"), joined("bo"))
    _ = ann.send(Server.trees.add(felled(24, 16, 0.35)))
    _ = bo.send(Server.trees.add(felled(28, 16, 0.48)))
    _ = ann.send(Server.trees.add(felled(32, 18, 0.7)))
    expect ann.send(Server.trees.mine()) == [felled(32, 18, 0.7), felled(24, 16, 0.35)]
    expect anonymous().send(Server.trees.mine()) fails e and e.kind is :signed_out
  })
}

test "a tree can be felled today, but not tomorrow" {
  play(() => {
    (ann, details) = (joined("ann"), felled(24, 16, 0.35))
    _ = ann.send(Server.trees.add(Details { ..details, felled_on: day("2027-03-01") }))
    expect ann.send(Server.trees.add(Details { ..details, felled_on: day("2027-03-02") })) fails e
      and e.message.contains("hasn't come yet")
  })
}
