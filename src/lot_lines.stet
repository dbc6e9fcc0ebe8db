// The lines of a lot.
import calls { Edit, Seen }
import server/backend { User }
import ../share/lot { KeptLine, Line, LineForm, TypedLine, max_lines }
import ./access
import ./pasting
import ./state { Lot, State }

const changed = "This line has changed since you saw it. Look at it again first."

export mutation add(user: User, edit db: State, id: Text, typed: TypedLine) {
  claim succeeds == ((old db).open_lot_at(user.id, id) is some(was) and was.lines.size < 2000)
  claim if succeeds {
    lines_at(db, user, id) == lines_at(old db, user, id) + [typed.line()]
  }

  saved = access.lot_to_change(db, user, id)
  if saved.lines.size == max_lines {
    fail calls.invalid("A lot can have {max_lines.with_commas()} lines, and this one is full.")
  }

  db.put_lot(user.id, id, with_added(saved, [typed.line()]))
}

// Returns how many lines it added.
export mutation paste(user: User, edit db: State, id: Text, text: Text) -> Int {
  spec before = lines_at(old db, user, id)
  claim if fails {
    identical(db.lots, old db.lots)
  } else {
    pasting.read(text, 2000 - before.size) returns pasted
      and lines_at(db, user, id) == before + pasted
  }

  saved = access.lot_to_change(db, user, id)
  lines = pasting.read(text, max_lines - saved.lines.size)
  db.put_lot(user.id, id, with_added(saved, lines))
  lines.size
}

export mutation correct(
  user: User,
  edit db: State,
  id: Text,
  line_id: Int,
  change: Edit<LineForm>,
) -> LineForm {
  // Just that line changes, and only if it's as it was seen.
  claim if succeeds {
    (old db).lot_at(user.id, id) is some(before)
      and db.lot_at(user.id, id) is some(after)
      and after.lines.size == before.lines.size
      and before.lines.find_where(kept => kept.id == line_id) is some(place)
      and change.over(before.lines[place].form(), changed) returns entered
      and after.lines[place].line == entered.typed.line()
      and (after.lines[place] == before.lines[place]
        or after.lines[place].revision > before.lines[place].revision)
      and (every i, kept in before.lines { i == place or after.lines[i] == kept })
  }

  saved = access.lot_to_change(db, user, id)
  at = place_of(saved, line_id)
  was = saved.lines[at]
  line = change.over(was.form(), changed).typed.line()
  if line == was.line { return was.form() }

  var lines: List<KeptLine> = saved.lines
  lines[at] = KeptLine { id: line_id, revision: was.revision + 1, line }
  db.put_lot(user.id, id, Lot { ..saved, lines })
  lines[at].form()
}

export mutation remove(user: User, edit db: State, id: Text, seen: Seen<KeptLine>) {
  // Just that line goes, and only if it's as it was seen.
  claim if succeeds {
    (old db).lot_at(user.id, id) is some(before)
      and db.lot_at(user.id, id) is some(after)
      and before.lines.find_where(kept => kept.id == seen.value.id) is some(place)
      and before.lines[place] == seen.value
      and after.lines == before.lines[..place] + before.lines[place + 1..]
  }

  saved = access.lot_to_change(db, user, id)
  at = place_of(saved, seen.value.id)
  seen.check_unchanged(saved.lines[at], changed)
  db.put_lot(user.id, id, Lot { ..saved, lines: saved.lines[..at] + saved.lines[at + 1..] })
}

fn with_added(saved: Lot, lines: [Line]) -> Lot {
  added = List.filled_by(lines.size, i => KeptLine { id: saved.next_line_id + i, line: lines[i] })
  Lot { ..saved, lines: saved.lines + added, next_line_id: saved.next_line_id + lines.size }
}

fn place_of(saved: Lot, line_id: Int) -> Int {
  saved.lines.find_where(kept => kept.id == line_id)
    else fail calls.invalid("That line has been removed.")
}

spec fn lines_at(db: State, user: User, id: Str) -> [Line] {
  saved = db.lot_at(user.id, id) else return []
  saved.lines.map(kept => kept.line)
}
