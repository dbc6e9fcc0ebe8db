// A lot as the server sends it to the page, and what its member agrees to by sealing it.
import time
import ./lot { KeptLine, Line, LotName, LotVersion }
import ./price { Price }
import ./tally { Row }

pub data ShownLot {
  version: LotVersion,
  name: LotName,
  member: Text,
  lines: List<KeptLine>,
  rows: List<Row>,
  price: Price?,
  sealed_on: time.Date?,
}

// It has no revisions, so only a difference that the member could see stops a seal.
pub data Statement {
  id: Text,
  name: LotName,
  member: Text,
  lines: List<Line>,
  rows: List<Row>,
  price: Price?,
}

pub fn ShownLot.statement(self) -> Statement {
  Statement {
    id: @version.id,
    name: @name,
    member: @member,
    lines: @lines.map(kept => kept.line),
    rows: @rows,
    price: @price,
  }
}

pub const changed_since_seen = "This lot, its tally or your price has changed since you saw it, so it wasn't sealed. Look at it again first."

// How far a device's time zone is ahead of UTC.
pub type ZoneMinutes = Int where -12 * 60 <= it <= 14 * 60
