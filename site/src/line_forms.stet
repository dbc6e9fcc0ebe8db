// The forms in which a member adds lines to a lot, or corrects one.
import editing { Draft }
import widgets/dialog
import ../../share/lot { KeptLine, TypedLine }
import ./layout { Field }
import ./lot_saves

pub view AddLines(lot_id: Text) {
  var draft = Draft<TypedLine>.blank()
  var confirmation = ""

  <div class="card stack adding">
    <form
      edits={edit @draft}
      key={lot_id}
      on.submit={
        @confirmation = ""
        added = @draft.value()?.line()
        await lot_saves.add_line(lot_id, form)
        form.reset()
        if added is some(line) { @confirmation = "Added {line.count} of {line.title()}." }
        Window.focus("new-line")
      }
    >
      <LineFields draft={edit @draft} first_id="new-line"/>
      <footer><button class="primary">"Add the line"</button></footer>
    </form>
    <details>
      <summary>"Paste many lines"</summary>
      <form
        key={lot_id}
        on.submit={
          @confirmation = ""
          added = await lot_saves.paste_lines(lot_id, form)
          form.reset()
          @confirmation = "Added {added.with_noun("line", "lines")}."
        }
      >
        <div>
          <label>
            "Lines to add" <textarea name="text" spellcheck="false" required></textarea>
          </label>
          <small class="muted">
            "On each line, a width, a height and perhaps a count, parted by tabs or spaces, as in 24.5 18 2."
          </small>
        </div>
        <footer><button>"Add these lines"</button></footer>
      </form>
    </details>
    <p class="muted confirmation" role="status">{@confirmation}</p>
  </div>
}

pub view LineEditor(lot_id: Text, kept: KeptLine, on.close) {
  var draft = Draft.of(kept.form())

  <dialog.Dialog aria-label="Correct this line" on.close={on.close()}>
    <form
      edits={edit @draft}
      key={kept.id}
      on.submit={
        await lot_saves.correct_line(lot_id, kept, @draft.typed.value(), form)
        on.close()
      }
    >
      <h2>"Correct this line"</h2>
      <LineFields draft={edit @draft.typed} first_id="corrected-line"/>
      <footer>
        <button class="primary">"Save"</button>
        <button type="button" on.click={on.close()}>"Cancel"</button>
      </footer>
    </form>
  </dialog.Dialog>
}

view LineFields(edit draft: Draft<TypedLine>, first_id: Literal) {
  <div class="measurements">
    <Field label="Width (cm)" id={first_id} inputmode="decimal" value={edit @draft.width} required/>
    <Field label="Height (m)" inputmode="decimal" value={edit @draft.height} required/>
    <Field label="Count" inputmode="numeric" placeholder="1" value={edit @draft.count}/>
  </div>
}
