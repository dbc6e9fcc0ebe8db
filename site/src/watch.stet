// Tells others' changes to a lot from its member's own.
import ../../share/statement { ShownLot }
import ../../share/tally { Row }

// Each change to a name or a line raises a lot's revision by one, so others have made any beyond
// `own_revision`. Nothing on a lot's screen changes a figure, a label or the price.
pub type Watch { shown: ShownLot, own_revision: Int, has_new_terms: Bool = false }

pub fn Watch.new(lot: ShownLot) -> Watch {
  Watch { shown: lot, own_revision: lot.version.revision }
}

pub fn Watch.has_news(self) -> Bool { @has_new_terms or @shown.version.revision > @own_revision }

pub fn Watch.see(edit self, lot: ShownLot) {
  if lot.price != @shown.price
      or lot.member != @shown.member
      or has_new_figure(@shown.rows, lot.rows) {
    @has_new_terms = true
  }

  @shown = lot
}

pub fn Watch.count_own_change(edit self) { @own_revision += 1 }

// One of the member's own changes may have been counted, and not be shown yet.
pub fn Watch.mark_warned(edit self, lot: ShownLot) {
  self = Watch { shown: lot, own_revision: max(@own_revision, lot.version.revision) }
}

// A row that has come or gone, or has more or fewer trees, is due to the lines.
fn has_new_figure(before: [Row], after: [Row]) -> Bool {
  earlier = Map.of(before, row => (row.size, (row.each, row.is_suspicious)))
  after.any(row => earlier.get(row.size) is some(was) and was != (row.each, row.is_suspicious))
}
