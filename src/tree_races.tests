// What happens to a tree when people act on it at once, or the server or the network fails.
import calls { Edit }
import tasks
import test_tabs { css }
import server/scenarios { becomes_true, kill, start, wait }
import ../share/sizes { TreeSize }
import ./helpers {
  accept, enter, felled, fill_in, forester, joined, play, remeasure, seen, signed_in, status_of,
}
import ./review
import ./tree_lists
import ./trees
import ./volumes

with scenarios

const cell = TreeSize { width: 24, height: 16 }

test "if an edit races an acceptance, the new volume doesn't get into the table" {
  play(() => {
    (ann, fern) = (joined("ann"), forester())
    id = enter(ann, 24, 16, 0.35)
    accepting = Server.review.accept(seen(fern, id))
    editing = Server.trees.update(id, Edit.of(felled(24, 16, 0.35), felled(24, 16, 3.5)))
    _ = simulate(only: [], () => {
      tasks.map_index(2, i => if i == 0 {
        fern.post_call(accepting)
      } else {
        ann.post_call(editing)
      })
    })

    expect status_of(ann, id) == :waiting and ann.send(Server.volumes.behind(cell)).is_empty()
  })
}

test "of two foresters who decide at once, just one succeeds" {
  play(() => {
    (ann, foresters) = (joined("ann"), [forester(), signed_in("admin")])
    id = enter(ann, 24, 16, 0.35)
    decisions = [Server.review.accept(seen(ann, id)), Server.review.exclude(seen(ann, id), "No.")]
    replies =
      simulate(only: [], () => tasks.map_index(2, i => foresters[i].post_call(decisions[i])))
    expect replies.count(reply => reply.status() == 200) == 1
    expect (status_of(ann, id) == :accepted) == (replies[0].status() == 200)
  })
}

test "if a removal races an acceptance, just one succeeds" {
  play(() => {
    (ann, fern) = (joined("ann"), forester())
    as_seen = seen(ann, enter(ann, 24, 16, 0.35))
    (callers, sent) =
      ([copy ann, fern], [Server.trees.remove(as_seen), Server.review.accept(as_seen)])
    replies = simulate(only: [], () => tasks.map_index(2, i => callers[i].post_call(sent[i])))
    expect replies.count(reply => reply.status() == 200) == 1
    expect ann.send(Server.volumes.behind(cell)).is_empty() == (replies[0].status() == 200)
  })
}

test "a tree counts once, even if the server crashes or its disk fails" {
  set_time_limit(5m)
  play(() => {
    (ann, fern) = (joined("ann"), forester())
    (same_call, adding) =
      (ann.with_header("idempotency-key", "k1"), Server.trees.add(felled(24, 16, 0.35)))
    _ = simulate(() => same_call.post_call(adding))
    accept(fern, same_call.send(adding))
    kill()
    start([])
    expect ann.send(Server.tree_lists.mine()).size == 1
    expect ann.send(Server.volumes.behind(cell)) == [0.35]
  })
}

test "a tree is entered once, whatever the network does" with test_tabs {
  play(() => {
    ann = joined("ann")
    tab = ann.open_tab("/trees/new")
    fill_in(tab, "24", "16", "0.35")
    tab.set_network(each(:lost_request(1), :lost_reply(1), :repeat(5s)))
    tab.click("Send to the forester")
    wait(45s)
    expect ann.send(Server.tree_lists.mine()).size == 1 and tab.value("Height (m)") == ""
  })
}

test "Accept is stopped once if the grower has just changed the tree" with test_tabs {
  play(() => {
    ann = joined("ann")
    id = enter(ann, 24, 16, 0.35)
    tab = forester().open_tab("/review")
    remeasure(ann, id, 0.4)
    expect becomes_true(15s, () => tab.is_visible("0.400 m³"))
    tab.click("Accept 24.0 cm × 16.0 m")
    expect tab.has_text(css("body"), "has changed since") and status_of(ann, id) == :waiting
    tab.click("Accept 24.0 cm × 16.0 m")
    expect status_of(ann, id) == :accepted
  })
}

test "Exclude is stopped once if the tree changes as the reason is typed" with test_tabs {
  play(() => {
    ann = joined("ann")
    id = enter(ann, 24, 16, 3.5)
    tab = forester().open_tab("/review")
    tab.click("Exclude 24.0 cm × 16.0 m")
    tab.type("Reason", "Check the point.")
    remeasure(ann, id, 0.35)
    expect becomes_true(15s, () => tab.is_visible("24.0 cm × 16.0 m, with 0.350 m³"))
    tab.click("Exclude it")
    expect tab.has_text(css("body"), "has changed since") and status_of(ann, id) == :waiting
    tab.click("Exclude it")
    expect status_of(ann, id) == :excluded
  })
}

test "Remove is stopped once if the tree is accepted while it asks" with test_tabs {
  play(() => {
    (ann, fern) = (joined("ann"), forester())
    id = enter(ann, 24, 16, 0.35)
    tab = ann.open_tab("/trees/{id}")
    tab.click("Remove")
    accept(fern, id)
    expect becomes_true(15s, () => tab.has_text(css("body"), "Accepted by fern"))
    tab.click("Remove it")
    expect tab.has_text(css("body"), "has changed since") and status_of(ann, id) == :accepted
    tab.click("Remove")
    tab.click("Remove it")
    expect ann.send(Server.tree_lists.mine()).is_empty()
  })
}

test "an edit doesn't overwrite one from the grower's other device" with test_tabs {
  play(() => {
    ann = joined("ann")
    id = enter(ann, 24, 16, 0.35)
    tab = ann.open_tab("/trees/{id}")
    tab.click("Edit")
    tab.type("Measured volume (m³)", "0.36")
    remeasure(ann, id, 0.4)
    tab.click("Save")
    expect tab.has_text(css("body"), "while you were editing")
    expect ann.send(Server.trees.one(id)).details.volume == 0.4
  })
}
