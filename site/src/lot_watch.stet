// Notices when a lot changes on its screen by anything but its member's own doing there.
//
// calls.deciding_on can't do this. It forgets an old change, and takes whatever comes with the
// answer to a save for the member's own.
import router
import ../../share/statement { ShownLot }
import ./watch { Watch }

// By the lot's id. One that has news outlasts its screen.
var watches = Map<Text, Watch>()

pub view LotWatcher(lot: ShownLot) {
  task follow {
    restart on lot
    @watches.get_or_insert(lot.version.id, Watch(lot)).see(lot)
  }

  task forget_when_left {
    id = copy lot.version.id
    on_exit(() => {
      // After Back, a screen that was out of date starts over at the same address.
      if router.segments() != ["lots", id] and not has_news(id) { _ = @watches.swap_remove(id) }
    })

    await sleep(forever)
  }
}

pub fn has_news(lot_id: Str) -> Bool { @watches.get(lot_id)?.has_news() == true }

// Call this once a change of the lot's name or lines is saved, but not for a save that changed
// nothing.
pub fn count_own_change(lot_id: Str) {
  if edit @watches.get(lot_id) is some(watch) { watch.count_own_change() }
}

pub fn mark_warned(lot: ShownLot) {
  if edit @watches.get(lot.version.id) is some(watch) { watch.mark_warned(lot) }
}
