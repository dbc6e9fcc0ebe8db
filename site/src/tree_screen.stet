// One tree, which its grower and the foresters can open.
import calls
import router
import widgets/dialog
import ../../src/trees
import ./decision_buttons { DecisionButtons }
import ./figure_views { SizeLink }
import ./shell { Shell }
import ./tree_forms { TreeEditor }
import ./tree_views { LastReview, ShapeWarning, StatusBadge, TreeFacts }

view TreeScreen(id: Text) at "/trees/{id}" in Shell {
  live tree = await Server.trees.one(id)
  live decision = calls.deciding_on(@tree.version)
  var is_editing = false

  fn remove() {
    detail = "It won't count in the table, and you can't undo this."
    if await dialog.confirm(
      "Remove this tree?",
      detail: detail,
      accept: "Remove it",
      is_destructive: true,
    ) {
      await Server.trees.remove(@decision.seen)
      router.replace("/trees")
    }
  }

  <title>{@tree.details.title()}</title>
  <main class="flow narrow">
    <header>
      <hgroup>
        <h1>{@tree.details.title()}</h1>
        <p>
          "Entered by {@tree.grower}, for the cell " <SizeLink size={@tree.details.size()}/>
        </p>
      </hgroup>
      <StatusBadge status={@tree.status}/>
    </header>
    if @is_editing {
      <TreeEditor tree={@tree} on.close={@is_editing = false}/>
    } else {
      <div class="card stack">
        <TreeFacts tree={@tree}/>
        <LastReview tree={@tree}/>
        <ShapeWarning details={@tree.details}/>
        <div class="row">
          if @tree.may_review { <DecisionButtons tree={@tree}/> }
          if @tree.may_change {
            <button on.click={@is_editing = true}>"Edit"</button>
            <button class="ghost danger" on.click={await remove()}>"Remove"</button>
          }
        </div>
      </div>
    }
  </main>
}
