// The form in which a member sets, changes or clears their price.
import editing { Draft }
import json
import widgets/toasts
import ../../share/price { Price }
import ../../src/prices
import ./layout { Field }

// A form gives Price's own message only for a number that's out of range, and this one gives it for
// any other text too. That message can't be named, so the build gets it by having 0 refused.
const price_rule = refusal_of("0")

fn refusal_of(number: Str) -> Text {
  _ = json.decode<Price>(number) catch refusal { return "{refusal.reason}" }
  panic("that's a price")
}

pub view PriceForm(saved: Price?) {
  var draft = Draft.of(saved)

  live is_misfit = @draft.is_on() and @draft.value() is none

  <form
    class="card"
    edits={edit @draft}
    key={1}
    on.submit={
      await Server.prices.update(form)
      toasts.show("Saved.", kind: :success)
    }
  >
    <Field
      label="My price per m³"
      hint="Open lots are valued at this. A sealed lot keeps the price that it was sealed at."
      inputmode="decimal"
      value={edit @draft}
      form-problem={if @is_misfit { price_rule }}
    />
    <footer>
      <button>"Save the price"</button>
      if saved is not none {
        <button class="ghost" on.click={@draft.set(none)}>"Clear the price"</button>
      }
    </footer>
  </form>
}
