// What the tests of several features share.
import calls { Edit, Seen }
import time
import server/scenarios { TestClient }
import ../share/measures { Height, Volume, Width }
import ../share/tree { Details, Status, Version }
import ./people { invited }
import ./review
import ./trees

pub fn day(text: Str) -> time.Date { time.Date.parse(text) else panic("that isn't a date") }

pub fn felled(width: Width, height: Height, volume: Volume) -> Details {
  Details { width, height, volume, felled_on: day("2027-02-10") }
}

pub fn forester() -> TestClient { invited("fern", :forester).0 }

// Returns the new tree's id.
pub fn enter(grower: TestClient, width: Width, height: Height, volume: Volume) -> Text {
  grower.send(Server.trees.add(felled(width, height, volume)))
}

// The tree as a screen that's up to date has it.
pub fn seen(viewer: TestClient, id: Str) -> Seen<Version> {
  Seen.of(viewer.send(Server.trees.one(id)).version)
}

pub fn status_of(viewer: TestClient, id: Str) -> Status { viewer.send(Server.trees.one(id)).status }

pub fn accept(by: TestClient, id: Str) { by.send(Server.review.accept(seen(by, id))) }

pub fn remeasure(grower: TestClient, id: Str, volume: Volume) {
  was = grower.send(Server.trees.one(id)).details
  _ = grower.send(Server.trees.update(id, Edit.of(was, Details { ..was, volume })))
}
