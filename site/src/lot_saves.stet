// A lot's screen makes each change to its name or lines here, and seals it here. That's how a try
// at sealing can be stopped by any change but the member's own (seal_stop.stet).
//
// calls.deciding_on can't do this. It forgets an old change, and takes whatever comes with the
// answer to a save for the member's own.
import calls { Edit, Seen }
import locale
import router
import ../../share/lot { KeptLine, LineForm, LotName, TypedLine }
import ../../share/statement { ShownLot, ZoneMinutes, changed_since_seen }
import ../../src/lot_lines
import ../../src/lots
import ./seal_stop { SealStop }

// By the lot's id. One that's due outlasts its screen.
var stops = Map<Text, SealStop>()

// An open lot's screen draws this, so that each change that it shows is noticed.
pub view ChangeWatcher(lot: ShownLot) {
  task follow {
    restart on lot
    @stops.get_or_insert(lot.version.id, SealStop(lot)).see(lot)
  }

  task forget_when_left {
    id = copy lot.version.id
    on_exit(() => {
      // After Back, a screen that was out of date starts over at the same address.
      if router.segments() != ["lots", id] and not is_stop_due(id) { _ = @stops.swap_remove(id) }
    })

    await sleep(forever)
  }
}

// ## The member's own changes

// Here and in `correct_line`, `typed` is the draft's value. form_state could read that from
// `change`, but importing it has the page search for forms at each key press, which slows the grid.
pub fn rename(lot: ShownLot, typed: LotName?, change: Edit<LotName>) {
  await Server.lots.rename(lot.version.id, change)
  count_edit(lot.version.id, was: lot.name, now: typed)
}

pub fn add_line(lot_id: Text, typed: TypedLine) {
  await Server.lot_lines.add(lot_id, typed)
  count_change(lot_id)
}

// Returns how many lines it added.
pub fn paste_lines(lot_id: Text, text: Text) -> Int {
  added = await Server.lot_lines.paste(lot_id, text)
  count_change(lot_id)
  added
}

pub fn correct_line(lot_id: Text, kept: KeptLine, typed: TypedLine?, change: Edit<LineForm>) {
  await Server.lot_lines.correct(lot_id, kept.id, change)
  count_edit(lot_id, was: kept.line, now: typed?.line())
}

pub fn remove_line(lot_id: Text, seen: Seen<KeptLine>) {
  await Server.lot_lines.remove(lot_id, seen)
  count_change(lot_id)
}

// Saving a form as it was leaves the lot's revision alone.
fn count_edit<T: Equal>(lot_id: Str, was: T, now: T?) {
  if now != was { count_change(lot_id) }
}

fn count_change(lot_id: Str) {
  if edit @stops.get(lot_id) is some(stop) { stop.count_own_change() }
}

// ## Sealing

// `lot` is what the screen showed when the member pressed Seal.
pub fn try_to_seal(lot: ShownLot) {
  if is_stop_due(lot.version.id) {
    use_up_stop(lot.version.id)
    fail calls.invalid(changed_since_seen)
  }

  // allow(unchecked-edit): a change that has been shown was stopped above.
  await Server.lots.seal(Seen.of(lot.statement()), device_zone()) catch e {
    // The refusal comes with the change that caused it, which mustn't stop another try.
    if e.code == "changed_elsewhere" {
      await next_draw()
      use_up_stop(lot.version.id)
    }

    fail e
  }
}

fn is_stop_due(lot_id: Str) -> Bool { @stops.get(lot_id)?.is_due() == true }

fn use_up_stop(lot_id: Str) {
  if edit @stops.get(lot_id) is some(stop) { stop.use_up() }
}

fn device_zone() -> ZoneMinutes {
  ahead = locale.utc_offset(Clock.now()) else panic("a page knows its device's zone")
  ahead.ms() / 60_000
}
