// The rule for stopping a try at sealing. A stop is due once a lot's screen has shown a change that
// its member didn't make there. lot_saves.stet applies this to the page.
import ../../share/statement { ShownLot }
import ../../share/tally { Row }

pub type SealStop {
  shown: ShownLot,

  // Each change to a name or a line raises a lot's revision by one, so any beyond this revision
  // were made elsewhere.
  own_revision: Int,

  // Whether a figure, a label, the price or the member's name has changed. Nothing on a lot's
  // screen changes those.
  has_outside_change: Bool = false,
}

pub fn SealStop.new(lot: ShownLot) -> SealStop {
  SealStop { shown: lot, own_revision: lot.version.revision }
}

pub fn SealStop.is_due(self) -> Bool {
  @has_outside_change or @shown.version.revision > @own_revision
}

pub fn SealStop.see(edit self, lot: ShownLot) {
  if lot.price != @shown.price
      or lot.member != @shown.member
      or has_new_figure(@shown.rows, lot.rows) {
    @has_outside_change = true
  }

  @shown = lot
}

pub fn SealStop.count_own_change(edit self) { @own_revision += 1 }

// A stopped try has warned of all that's been shown, even behind its question. One of the member's
// own changes may have been counted already, and not be shown yet.
pub fn SealStop.use_up(edit self) {
  @has_outside_change = false
  @own_revision = max(@own_revision, @shown.version.revision)
}

// A row that has come or gone, or has more or fewer trees, is due to the lines.
fn has_new_figure(before: [Row], after: [Row]) -> Bool {
  earlier = Map.of(before, row => (row.size, (row.each, row.is_suspicious)))
  after.any(row => earlier.get(row.size) is some(was) and was != (row.each, row.is_suspicious))
}
