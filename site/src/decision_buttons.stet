// A forester's Accept and Exclude. If the tree has changed on their screen, the first press is
// stopped, so that they can look again.
import calls
import icons { Icon }
import widgets/dialog
import widgets/toasts
import ../../src/review
import ../../src/trees { ShownTree }
import ./layout { Field }

pub view DecisionButtons(tree: ShownTree) {
  live decision = calls.deciding_on(tree.version)
  live title = tree.details.title()
  var is_excluding = false

  fn accept() {
    message = "Accepted {tree.grower}'s tree of {@title}."
    await Server.review.accept(@decision.seen)
    toasts.show(message, kind: :success)
  }

  if tree.status is not :accepted {
    <button class="primary" aria-label="Accept {@title}" on.click={await accept()}>
      <Icon name={icons.check}/>"Accept"
    </button>
  }
  if tree.status is not :excluded {
    <button aria-label="Exclude {@title}" on.click={@is_excluding = true}>"Exclude…"</button>
  }
  if @is_excluding {
    <dialog.Dialog aria-label="Exclude this tree" on.close={@is_excluding = false}>
      <form
        on.submit={
          await Server.review.exclude(@decision.seen, form)
          @is_excluding = false
        }
      >
        <h2>"Exclude this tree"</h2>
        <p>"{@title}, with {tree.details.volume} m³"</p>
        <Field
          label="Reason"
          hint="{tree.grower} will see this, and can correct the tree."
          name="reason"
          required
          autofocus
        />
        <footer>
          <button class="danger">"Exclude it"</button>
          <button type="button" on.click={@is_excluding = false}>"Cancel"</button>
        </footer>
      </form>
    </dialog.Dialog>
  }
}
