import server/scenarios { TestClient, anonymous }
import ../share/tally { Caveat }
import ../share/measures { CubicMeters }
import ../share/tree { Details }
import ./account { joined, signed_in }
import ./helpers { Ridge, accept, enter, felled, north_ridge, play_on_old_data }
import ./main { play }
import ./trees

with scenarios

fn names(member: TestClient) -> List<Text> {
  member.send(Server.lots.mine()).map(it => copy it.name)
}

pub fn removal(member: TestClient, id: Str) -> calls.ExportCall<()> {
  Server.lots.remove(Seen.of(member.send(Server.lots.one(id)).version))
}

test "a member makes, renames and removes lots, which are listed newest first" {
  play(() => {
    ann = joined("ann")
    ids = ["North", "West", "South"].map(name => ann.send(Server.lots.add(name)))
    _ = joined("bo").send(Server.lots.add("East"))
    _ = ann.send(Server.lots.rename(ids[0], Edit.of("North", "North ridge")))
    expect names(ann) == ["South", "West", "North ridge"]
    ann.send(removal(ann, ids[1]))
    expect names(ann) == ["South", "North ridge"]
    expect anonymous().send(Server.lots.mine()) fails e and e.kind is :signed_out
  })
}

// The page wouldn't send these, so the request is written out.
test "a name has 1 to 60 characters" {
  play(() => {
    ann = joined("ann")
    statuses = ["", " ", "a", "🌲".repeat(60), "a".repeat(61)].map(name => {
      ann.post("/_calls/lots/add", "\{\"name\":\"{name}\"}").status()
    })

    expect statuses == [400, 400, 200, 200, 400]
  })
}

test "a lot that has changed since it was seen isn't renamed or removed" {
  play(() => {
    ann = joined("ann")
    id = ann.send(Server.lots.add("North"))
    removing = removal(ann, id)
    _ = ann.send(Server.lots.rename(id, Edit.of("North", "South")))
    expect ann.send(removing) fails e and e.code == "changed_elsewhere"
    expect ann.send(Server.lots.rename(id, Edit.of("North", "West"))) fails e
      and e.code == "changed_elsewhere"
    expect names(ann) == ["South"]
  })
}

test "with 100 lots, a member can't make another until they remove one" {
  play(() => {
    ann = joined("ann")
    ids = List.filled_by(100, i => ann.send(Server.lots.add("Lot {i}")))
    expect ann.send(Server.lots.add("More")) fails e and e.message.contains("keep 100 lots")
    _ = joined("bo").send(Server.lots.add("Bo's"))

    ann.send(removal(ann, ids[0]))
    _ = ann.send(Server.lots.add("More"))
    expect names(ann).size == 100
  })
}

test "data from before there were lots opens with none, and takes one" {
  play_on_old_data(() => {
    ann = signed_in("ann")
    expect names(ann).is_empty()
    _ = ann.send(Server.lots.add("North ridge"))
    expect names(ann) == ["North ridge"]
  })
}

// The lot's own rows and the list have to agree.
pub fn total_of(member: TestClient, id: Str) -> (CubicMeters, List<Caveat>) {
  totals = Totals.of(member.send(Server.lots.one(id)).rows)
  expect member.send(Server.lots.mine()).first_where(it => it.id == id)?.totals == totals
  totals.total()
}

test "an open lot follows the table" {
  play(() => {
    Ridge { ann, fern, id, tree_ids } = north_ridge()
    wide_id = enter(ann, 40, 16, 1)
    expect total_of(ann, id) == (6.66, [:estimated(3.12), :suspicious(1.62), :incomplete(4)])
    accept(fern, wide_id)
    expect total_of(ann, id) == (9.86, [:estimated(6.32), :suspicious(1.62)])

    was = felled(32, 16, 0.6)
    _ = fern.send(Server.trees.update(tree_ids[1], Edit.of(was, Details { ..was, note: "Bent" })))
    expect total_of(ann, id) == (10.436, [:estimated(6.896), :suspicious(1.684)])
  })
}
