// The grid copies its outlined block by itself. This steps in where that isn't what was chosen.
import browser
import widgets/toasts
import ../../share/sizes { Extent }
import ./grid_layout { GridRow, are_parted }
import ./selection { Selection }

// This has to hear each key before the grid does.
pub fn mend_copy(press: KeyboardEvent, selection: Selection?, rows: [GridRow], extent: Extent) {
  if not ((press.ctrl_key or press.meta_key) and press.key is "c" | "C") { return }
  chosen = selection else {
    press.stop_propagation()
    press.prevent_default()
    toasts.show(
      "Nothing was copied, since a size that you chose has left the table. Choose again.",
      kind: :warning,
    )
    return
  }

  // The grid would leave out parted heights, and put quotes for a blank that's alone on its line.
  lines = chosen.lines_in(rows, extent)
  if are_parted(chosen.columns, extent) or lines.has("") {
    copy_after_grid(lines.join("\r\n") + "\r\n")
  }
}

action copy_after_grid(text: Text) {
  overlap if running

  await sleep(0s)
  _ = await Clipboard.write(text)
}
