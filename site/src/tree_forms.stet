// The forms in which a grower enters a tree.
import editing { Draft }
import ../../share/tree { Details }
import ../../src/trees
import ./layout { Field }
import ./shell { NarrowShell }

view NewTreeScreen() at "/trees/new" in NarrowShell {
  live mine = await Server.trees.mine()
  var draft = Draft<Details>.blank()

  <h1>"Enter a felled tree"</h1>
  <form
    edits={edit @draft}
    key={1}
    on.submit={
      _ = await Server.trees.add(form)
      form.reset()
    }
  >
    <Field label="Trunk width (cm)" inputmode="decimal" value={edit @draft.width} required/>
    <Field label="Height (m)" inputmode="decimal" value={edit @draft.height} required/>
    <Field label="Measured volume (m³)" inputmode="decimal" value={edit @draft.volume} required/>
    <Field label="Felled on" type="date" value={edit @draft.felled_on} required/>
    <button class="primary">"Send to the forester"</button>
  </form>
  <p>"You've entered {@mine.size.with_noun("tree", "trees")}."</p>
}
