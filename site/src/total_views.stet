// How a lot's totals are shown. Draw a total only with `Total`, which has its caveats and
// its value.
import locale
import time
import ../../share/measures { CubicMeters }
import ../../share/price { Money, Price }
import ../../share/tally { Caveat, Part, Totals }

pub fn volume_text(volume: CubicMeters) -> Text {
  "{(volume.units / 1000).with_commas()}.{(volume.units % 1000).zero_pad(3)} m³"
}

fn money_text(amount: Money) -> Text { amount.text().with_commas() }

pub fn trees_text(trees: Int) -> Text { trees.with_noun("tree", "trees") }

pub fn seal_text(sealed_on: time.Date?) -> Text {
  if sealed_on is some(day) { "Sealed on {locale.date(day)}" } else { "Not sealed" }
}

pub view Total(totals: Totals, price: Price?) {
  (volume, caveats) = totals.total()

  <span class="total">
    <strong>{volume_text(volume)}</strong>
    for i, caveat in caveats key i {
      <span class="badge {tone(caveat)}">{caveat_text(caveat)}</span>
    }
    if price is some(per_unit) {
      <span class="value">
        "Value {money_text(totals.value_at(per_unit))} at {money_text(per_unit)} per m³"
      </span>
    }
  </span>
}

fn caveat_text(caveat: Caveat) -> Text {
  match caveat {
    :estimated(volume) => "{volume_text(volume)} estimated"
    :suspicious(volume) => "{volume_text(volume)} suspicious"
    :incomplete(trees) => "incomplete: {trees_text(trees)} with no figure"
  }
}

table tone(caveat: Caveat) -> Literal {
  :estimated(_)  => "warning"
  :suspicious(_) => "danger"
  :incomplete(_) => "hue-2"
}
