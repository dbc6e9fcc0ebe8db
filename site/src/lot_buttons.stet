// What a member can do with a whole lot.
import calls
import editing { Draft }
import icons { Icon }
import router
import widgets/dialog
import widgets/menus
import widgets/toasts
import ../../share/statement { ShownLot }
import ../../src/lots
import ./layout { Field }
import ./lot_saves

pub view SealButton(lot: ShownLot) {
  // A handler keeps the `lot` that it began with, so a change behind the question isn't sealed.
  fn seal() {
    detail = "It will keep its name, lines, figures, labels and any value for good, whatever happens to the table or your price. You can't reopen it, though you can copy it."
    if await dialog.confirm("Seal this lot?", detail: detail, accept: "Seal it") {
      await lot_saves.try_to_seal(lot)
    }
  }

  <button disabled={lot.lines.is_empty()} on.click={await seal()}>
    <Icon name={icons.lock}/>"Seal"
  </button>
}

pub view LotMenu(lot: ShownLot) {
  live decision = calls.deciding_on(lot.version)
  var is_renaming = false

  fn duplicate() {
    id = await Server.lots.duplicate(lot.version.id)
    toasts.show("Copied. This is the new lot.", kind: :success)
    router.push("/lots/{id}")
  }

  fn remove() {
    if await dialog.confirm(
      "Remove this lot?",
      detail: "Its lines and its tally go with it, and you can't undo this.",
      accept: "Remove it",
      is_destructive: true,
    ) {
      await Server.lots.remove(@decision.seen)
      router.replace("/lots")
    }
  }

  <menus.Menu class="ghost" aria-label="More">
    view label() { <Icon name={icons.ellipsis}/> }
    if lot.sealed_on is none {
      <menus.MenuItem on.click={@is_renaming = true}>"Rename"</menus.MenuItem>
    }
    <menus.MenuItem on.click={await duplicate()}>"Copy to a new lot"</menus.MenuItem>
    <menus.MenuItem on.click={await remove()}>"Remove"</menus.MenuItem>
  </menus.Menu>
  if @is_renaming { <Renamer lot={lot} on.close={@is_renaming = false}/> }
}

view Renamer(lot: ShownLot, on.close) {
  var draft = Draft.of(lot.name)

  <dialog.Dialog aria-label="Rename this lot" on.close={on.close()}>
    <form
      edits={edit @draft}
      key={lot.version.id}
      on.submit={
        await lot_saves.rename(lot, @draft.value(), form)
        on.close()
      }
    >
      <h2>"Rename this lot"</h2>
      <Field label="Name" value={edit @draft} required autofocus/>
      <footer>
        <button class="primary">"Save"</button>
        <button type="button" on.click={on.close()}>"Cancel"</button>
      </footer>
    </form>
  </dialog.Dialog>
}
