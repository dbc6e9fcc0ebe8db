import server/scenarios { TestClient, anonymous }
import ../share/figure { Figure }
import ./account { joined }
import ./helpers { accept, enter, forester, remeasure, seen }
import ./main { play }
import ./review
import ./trees

with scenarios

fn figure(reader: TestClient, width: Int, height: Int) -> Figure {
  reader.send(Server.volumes.current()).cell(TreeSize { width, height }).figure
}

test "a cell is the middle of everyone's accepted trees, and no others" {
  play(() => {
    (ann, bo, fern) = (joined("ann"), joined("bo"), forester())
    for id in [enter(ann, 25.9, 16.9, 0.5), enter(bo, 22, 15, 0.3), enter(bo, 24, 16, 0.34)] {
      accept(fern, id)
    }

    _ = enter(ann, 24, 16, 7)
    fern.send(Server.review.exclude(seen(fern, enter(ann, 24, 16, 9)), "That can't be."))

    expect figure(bo, 24, 16) == :measured(0.34)
    expect bo.send(Server.volumes.behind(TreeSize { width: 24, height: 16 })) == [0.3, 0.34, 0.5]
    expect anonymous().send(Server.volumes.current()) fails e and e.kind is :signed_out
  })
}

test "an edited tree, and the estimates that rest on it, leave the table until it's accepted again" {
  play(() => {
    (ann, fern) = (joined("ann"), forester())
    id = enter(ann, 28, 16, 0.5)
    accept(fern, id)
    accept(fern, enter(ann, 20, 16, 0.2))
    expect figure(ann, 24, 16).describe() == "an estimated 0.350 m³"

    remeasure(ann, id, 0.6)
    expect figure(ann, 28, 16) == :blank and figure(ann, 24, 16) == :blank
    accept(fern, id)
    expect figure(ann, 28, 16) == :measured(0.6)
    expect figure(ann, 24, 16).describe() == "an estimated 0.400 m³"

    ann.send(Server.trees.remove(seen(ann, id)))
    expect figure(ann, 28, 16) == :blank and figure(ann, 24, 16) == :blank
  })
}

test "the table grows to hold the smallest and the largest tree" {
  play(() => {
    fern = forester()
    for id in [enter(fern, 6, 3, 0.005), enter(fern, 150, 60, 40)] { accept(fern, id) }
    expect figure(fern, 8, 4) == :measured(0.005) and figure(fern, 152, 60) == :measured(40)
    expect fern.send(Server.volumes.current()).cells.size == 37 * 29
  })
}
