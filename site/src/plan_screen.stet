// The forester's form for the measuring plan.
import editing { Draft }
import router
import ../../share/sizes { ColumnWidth, Extent, RowHeight }
import ../../src/planning
import ./layout { Field }
import ./shell { Shell }

const choices = Extent { narrowest: 8, widest: 152, shortest: 4, tallest: 60 }

view PlanScreen() at "/to-measure/plan" in Shell {
  live saved = await Server.planning.current()
  var draft = Draft.of(@saved)

  <title>"Measuring plan"</title>
  <main class="flow narrow">
    <hgroup>
      <h1>"Measuring plan"</h1>
      <p>
        "This decides which sizes members are asked to look out for. It never changes a figure, or hides one."
      </p>
    </hgroup>
    <form
      class="card"
      edits={edit @draft}
      key={1}
      on.submit={
        await Server.planning.update(form)
        router.push("/to-measure")
      }
    >
      <div class="pair">
        <WidthChoice label="Narrowest" width={edit @draft.extent.narrowest}/>
        <WidthChoice label="Widest" width={edit @draft.extent.widest}/>
        <HeightChoice label="Shortest" height={edit @draft.extent.shortest}/>
        <HeightChoice label="Tallest" height={edit @draft.extent.tallest}/>
        <Field
          label="Stoutest (height ÷ width)"
          hint="18 m by 40 cm is 45"
          inputmode="numeric"
          value={edit @draft.stoutest}
        />
        <Field
          label="Slenderest (height ÷ width)"
          hint="20 m by 20 cm is 100"
          inputmode="numeric"
          value={edit @draft.slenderest}
        />
        <Field
          label="Trees wanted of each size"
          inputmode="numeric"
          value={edit @draft.trees_wanted}
        />
      </div>
      <footer>
        <button class="primary">"Save"</button>
        <button type="button" on.click={router.push("/to-measure")}>"Cancel"</button>
      </footer>
    </form>
  </main>
}

view WidthChoice(label: Str, edit width: Draft<ColumnWidth>) {
  <label>
    {label}
    <select value={edit @width}>
      for choice in choices.widths() { <option value="{choice}">"{choice} cm"</option> }
    </select>
  </label>
}

view HeightChoice(label: Str, edit height: Draft<RowHeight>) {
  <label>
    {label}
    <select value={edit @height}>
      for choice in choices.heights() { <option value="{choice}">"{choice} m"</option> }
    </select>
  </label>
}
