// The forms in which a grower enters a tree, or edits one.
import calls
import editing { Draft }
import locale
import unicode
import widgets/toasts
import ../../share/measures { CubicMeters }
import ../../share/tree { Details }
import ../../src/trees { ShownTree }
import ./layout { Field }
import ./shell { Shell }
import ./tree_views { ShapeWarning }

view NewTreeScreen() at "/trees/new" in Shell {
  // Trees come in batches, so the next one starts with the same day.
  var day = locale.local_date(Clock.now())
  var draft =
    Draft<Details>.blank().preset((edit new) => if @day is some(day) { new.felled_on.set(day) })

  <title>"Enter a felled tree"</title>
  <main class="flow narrow">
    <hgroup>
      <h1>"Enter a felled tree"</h1>
      <p>"It counts in the table once a forester has accepted it."</p>
    </hgroup>
    <form
      class="card"
      edits={edit @draft}
      key={1}
      on.submit={
        felled_on = @draft.felled_on.value()
        _ = await Server.trees.add(form)
        @day = felled_on
        form.reset()
        toasts.show("Sent to the forester. You can enter another.", kind: :success)
        Window.focus("tree-width")
      }
    >
      <TreeFields draft={edit @draft}/>
      <footer>
        <button class="primary">"Send to the forester"</button>
        <a class="button ghost" href="/trees">"See my trees"</a>
      </footer>
    </form>
  </main>
}

pub view TreeEditor(tree: ShownTree, on.close) {
  var draft = Draft.of(tree.details)

  <form
    class="card"
    edits={edit @draft}
    key={tree.version.id}
    on.submit={
      await Server.trees.update(tree.version.id, form)
      on.close()
    }
  >
    if tree.status is :accepted {
      <p class="alert warning">
        "If you change anything, this tree leaves the table until it's accepted again."
      </p>
    }
    <TreeFields draft={edit @draft}/>
    <footer>
      <button class="primary">"Save"</button>
      <button type="button" on.click={on.close()}>"Cancel"</button>
    </footer>
  </form>
}

view TreeFields(edit draft: Draft<Details>) {
  // The field reads a number in the device's language, and this overrules it. If the field's own
  // handler did that, the form's text wouldn't be put back after a reload.
  task read_volume {
    restart on @draft.volume

    typed = Text(@draft.volume.text())
    plain = plain_number(typed)
    if CubicMeters.read(plain) != @draft.volume.value() {
      editing.enter(edit @draft.volume, plain, shown: typed)
    }
  }

  <div class="pair">
    <Field
      label="Trunk width (cm)"
      hint="The diameter at breast height"
      id="tree-width"
      inputmode="decimal"
      value={edit @draft.width}
      required
      autofocus
    />
    <Field
      label="Height (m)"
      hint="From the ground to the tip"
      inputmode="decimal"
      value={edit @draft.height}
      required
    />
    <Field
      label="Measured volume (m³)"
      hint="The whole stem, as in 0.425"
      inputmode="decimal"
      value={edit @draft.volume}
      required
    />
    // A tree that was saved with an early day has to reach the server. `min` would stop it, and so
    // would `required` in year 0, which a browser shows as blank. The draft refuses a real blank.
    <Field label="Felled on" type="date" value={edit @draft.felled_on} aria-required="true"/>
  </div>
  if @draft.value() is some(details) { <ShapeWarning details={details}/> }
  <Field
    label="Note (optional)"
    hint="Where it stood, or anything unusual. Other growers can't see this."
    value={edit @draft.note}
  />
}

// No tree holds 1,000 m³, so a mark in a volume is never for thousands, whatever the device's
// language is. The last three marks are Japanese and Arabic keyboards'.
fn plain_number(typed: Str) -> Text {
  var plain = ""
  for character in unicode.trim(typed).chars {
    if unicode.digit_value(character) is some(digit) {
      plain.add("{digit}")
    } else {
      plain.push_char(if character is ',' | '，' | '．' | '٫' { '.' } else { character })
    }
  }

  plain
}
