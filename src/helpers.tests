// What the tests of several features share.
import calls { Edit, Seen }
import time
import server/scenarios { TestClient }
import ../share/lot { Count, Line }
import ../share/measures { Centimeters, CubicMeters, Height, Meters, Volume, Width }
import ../share/price { Price }
import ../share/tree { Details, Status, Version }
import ./lot_lines
import ./lots
import ./main { play_on }
import ./people { invited }
import ./prices
import ./review
import ./trees

pub fn day(text: Str) -> time.Date { time.Date.parse(text) else panic("that isn't a date") }

pub fn felled(width: Width, height: Height, volume: Volume) -> Details {
  Details { width, height, volume, felled_on: day("2027-02-10") }
}

pub fn forester() -> TestClient { invited("fern", :forester).0 }

// Returns the new tree's id.
pub fn enter(grower: TestClient, width: Width, height: Height, volume: Volume) -> Text {
  grower.send(Server.trees.add(felled(width, height, volume)))
}

// The tree as a screen that's up to date has it.
pub fn seen(viewer: TestClient, id: Str) -> Seen<Version> {
  Seen.of(viewer.send(Server.trees.one(id)).version)
}

pub fn status_of(viewer: TestClient, id: Str) -> Status { viewer.send(Server.trees.one(id)).status }

pub fn accept(by: TestClient, id: Str) { by.send(Server.review.accept(seen(by, id))) }

pub fn remeasure(grower: TestClient, id: Str, volume: Volume) {
  was = grower.send(Server.trees.one(id)).details
  _ = grower.send(Server.trees.update(id, Edit.of(was, Details { ..was, volume })))
}

// The tests of the screens work out their answers by hand from these accepted trees:
//
//            20 cm            24 cm   28 cm   32 cm
//     16 m   0.2, 0.24, 0.9                   0.58, 0.62
//     18 m                    0.4
pub fn accept_small_stand(grower: TestClient, by: TestClient) {
  ids = [
    enter(grower, 20, 16, 0.9), enter(grower, 18.5, 15.2, 0.2), enter(grower, 21, 16.4, 0.24),
    enter(grower, 32, 16, 0.62), enter(grower, 31, 16, 0.58), enter(grower, 24, 18, 0.4),
  ]
  for id in ids { accept(by, id) }
}

// These sizes are close together, so that trees share cells, leave gaps and raise flags. Some are
// wider than the first plan.
type Column = Int where 12 <= it <= 17
type Row = Int where 8 <= it <= 9
type Liters = Int where 1 <= it <= 100_000
pub type DrawnStand = List<(Column, Row, Liters)> where it.size <= 6

pub fn accept_drawn_stand(by: TestClient, stand: DrawnStand) {
  for (column, row, liters) in stand {
    (width, height) = (Centimeters.units(column * 40), Meters.units(row * 20))
    accept(by, enter(by, width, height, CubicMeters.units(liters)))
  }
}

// These make the largest table, and its largest figure.
pub fn accept_extremes(by: TestClient) {
  for id in [enter(by, 6, 3, 0.005), enter(by, 152, 60, 100)] { accept(by, id) }
}

pub fn line(width: Width, height: Height, count: Count = 1) -> Line {
  Line { width, height, count }
}

pub fn north_ridge_lines() -> List<Line> {
  [
    line(20, 16, 10), line(21.9, 16.9), line(22, 15, 2), line(28, 16, 5), line(24, 17, 3),
    line(36, 16, 4),
  ]
}

// The tests of lots start with this one, and with these accepted trees, which are Fern's:
//
//            20 cm   24 cm   28 cm   32 cm
//     16 m   0.24                    0.6
//     18 m           0.3
pub data Ridge { ann: TestClient, fern: TestClient, id: Text, tree_ids: List<Text> }

pub fn north_ridge() -> Ridge {
  (ann, fern) = (invited("ann").0, forester())
  tree_ids: List<Text> = [
    enter(fern, 20, 16, 0.24),
    enter(fern, 32, 16, 0.6),
    enter(fern, 24, 18, 0.3),
  ]
  for tree_id in tree_ids { accept(fern, tree_id) }
  id = ann.send(Server.lots.add("North ridge"))
  for each_line in north_ridge_lines() { ann.send(Server.lot_lines.add(id, each_line.typed())) }
  Ridge { ann, fern, id, tree_ids }
}

pub fn lines_of(member: TestClient, id: Str) -> List<Line> {
  member.send(Server.lots.one(id)).lines.map(kept => kept.line)
}

pub fn price_of(member: TestClient) -> Price? { member.send(Server.prices.mine()) }

pub fn set_price(member: TestClient, price: Price?) {
  _ = member.send(Server.prices.update(Edit.of(price_of(member), price)))
}

const old_state_0: [u8] = embed "old_data/state.0"
const old_state_1: [u8] = embed "old_data/state.1"
const old_state_end: [u8] = embed "old_data/state.end"

// A scene of commit 51f4861 saved this data, at a scene's usual starting time. It gave its calls
// idempotency keys of its own, so that the scene that opens it doesn't seem to repeat them.
// - Ann joined by herself, and Fern is a forester. Both have the usual password.
// - Ann has two accepted trees. One of 24 cm, 18 m and 0.4 m³ was felled on 1026-03-01, and one of
//   40 cm, 22 m and 1.25 m³ on 0000-01-01.
// - Bo has just been mailed `old_code_to_join`, and hasn't used it.
pub fn play_on_old_data(scene: fn()) {
  play_on(
    [
      ("data/state.0", old_state_0),
      ("data/state.1", old_state_1),
      ("data/state.end", old_state_end),
    ],
    scene,
  )
}

pub const old_code_to_join = "59ay-pmaa-styv"
