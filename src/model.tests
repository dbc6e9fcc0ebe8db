// Takes generated steps on the real server and on a plain list of trees, and compares the two.
import calls { Edit, Seen }
import server/scenarios { TestClient, kill, start }
import ../share/measures { CubicMeters }
import ../share/sizes { TreeSize }
import ../share/tree { Details, Status, Version }
import ./helpers { felled, forester, joined, play, remeasure, seen }
import ./review
import ./tree_lists
import ./trees
import ./volumes

with scenarios

// Fern is the forester. There are few of each thing, so that steps often meet.
type Member = fern | ann
type TreeNumber = Int where 0 <= it <= 2
type Tenths = Int where 1 <= it <= 3
type Deed = accept | exclude | remeasure(Tenths) | remove

// Someone who doesn't look first goes by the version that was last looked at.
data Step { by: Member, tree: TreeNumber, deed: Deed, looks_first: Bool }
type Steps = List<Step> where it.size <= 16

data ModelTree {
  grower: Member,
  details: Details,
  last_seen: Seen<Version>,
  has_changed: Bool = false,
  status: Status? = :waiting,  // It's none once the tree is removed.
}

fn remeasured(tenths: Tenths) -> Details { felled(24, 16, CubicMeters.units(tenths * 100)) }

// Both of these return whether the step was allowed.
fn take_in_model(edit tree: ModelTree, step: Step) -> Bool {
  is_allowed = match step.deed {
    :accept | :exclude => step.by == :fern and not tree.has_changed
    :remeasure(_) => step.by == tree.grower
    :remove => step.by == tree.grower and not tree.has_changed
  }

  if tree.status is none or not is_allowed { return false }

  match step.deed {
    :accept => tree.status = :accepted
    :exclude => tree.status = :excluded
    :remove => tree.status = none
    :remeasure(tenths) if remeasured(tenths) == tree.details => return true
    :remeasure(tenths) => {
      tree.details = remeasured(tenths)
      tree.status = :waiting
    }
  }

  tree.has_changed = true
  true
}

fn take_on_server(client: TestClient, tree: ModelTree, deed: Deed) -> Bool {
  reply = match deed {
    :accept => client.post_call(Server.review.accept(tree.last_seen))
    :exclude => client.post_call(Server.review.exclude(tree.last_seen, "It was hollow."))
    :remove => client.post_call(Server.trees.remove(tree.last_seen))
    :remeasure(tenths) => client.post_call(
      Server.trees.update(tree.last_seen.value.id, Edit.of(tree.details, remeasured(tenths)))
    )
  }

  expect reply.status() < 500
  reply.status() == 200
}

test "the server agrees with a plain list of trees, even after a restart" (steps: Steps) {
  set_time_limit(5m)
  play(() => {
    clients = [forester(), joined("ann")]
    var model = [Member.ann, :ann, :fern].map(grower => {
      (client, details) = (clients[Int(grower)], remeasured(2))
      ModelTree { grower, details, last_seen: seen(client, client.send(Server.trees.add(details))) }
    })

    for step in steps {
      edit tree = model[step.tree]
      if step.looks_first and tree.status is not none {
        tree.last_seen = seen(clients[0], tree.last_seen.value.id)
        tree.has_changed = false
      }

      was_allowed = take_on_server(clients[Int(step.by)], tree, step.deed)
      is_allowed = take_in_model(edit tree, step)
      expect was_allowed == is_allowed
      expect_same(clients, model)
    }

    kill()
    start([])
    expect_same(clients, model)
  })
}

fn expect_same(clients: [TestClient], model: [ModelTree]) {
  accepted = model.filter(it => it.status == :accepted).map(it => it.details.volume).sorted()
  for member in Member.all {
    client = clients[Int(member)]
    own = model.filter(it => it.grower == member and it.status is not none).reversed()
    expect client.send(Server.tree_lists.mine()).map(row => (row.details, some(row.status)))
      == own.map(it => (it.details, it.status))
    expect client.send(Server.volumes.behind(TreeSize { width: 24, height: 16 })) == accepted
  }
}
