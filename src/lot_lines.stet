// The lines of a lot.
import calls { Edit, Seen }
import server/backend { User }
import ../share/lot { KeptLine, Line, LineForm, TypedLine, max_lines }
import ./access
import ./pasting
import ./state { Lot, State }

const changed = "This line has changed since you saw it. Look at it again first."

export mutation add(user: User, edit db: State, id: Text, typed: TypedLine) {
  saved = access.lot_to_change(db, user, id)
  if saved.lines.size == max_lines {
    fail calls.invalid("A lot can have {max_lines.with_commas()} lines, and this one is full.")
  }

  db.put_lot(user.id, id, with_added(saved, [typed.line()]))
}

// Returns how many lines it added.
export mutation paste(user: User, edit db: State, id: Text, text: Text) -> Int {
  saved = access.lot_to_change(db, user, id)
  lines = pasting.read(text, max_lines - saved.lines.size)
  db.put_lot(user.id, id, with_added(saved, lines))
  lines.size
}

export mutation correct(
  user: User,
  edit db: State,
  id: Text,
  line_id: Int,
  change: Edit<LineForm>,
) -> LineForm {
  saved = access.lot_to_change(db, user, id)
  at = place_of(saved, line_id)
  was = saved.lines[at]
  line = change.over(was.form(), changed).typed.line()
  if line == was.line { return was.form() }

  var lines: List<KeptLine> = saved.lines
  lines[at] = KeptLine { id: line_id, revision: was.revision + 1, line }
  db.put_lot(user.id, id, Lot { ..saved, lines })
  lines[at].form()
}

export mutation remove(user: User, edit db: State, id: Text, seen: Seen<KeptLine>) {
  saved = access.lot_to_change(db, user, id)
  at = place_of(saved, seen.value.id)
  seen.check_unchanged(saved.lines[at], changed)
  db.put_lot(user.id, id, Lot { ..saved, lines: saved.lines[..at] + saved.lines[at + 1..] })
}

fn with_added(saved: Lot, lines: [Line]) -> Lot {
  added = List.filled_by(lines.size, i => KeptLine { id: saved.next_line_id + i, line: lines[i] })
  Lot { ..saved, lines: saved.lines + added, next_line_id: saved.next_line_id + lines.size }
}

fn place_of(saved: Lot, line_id: Int) -> Int {
  saved.lines.find_where(kept => kept.id == line_id)
    else fail calls.invalid("That line has been removed.")
}
