// The trees that a grower has felled.
import calls
import time
import server/backend { Tx, User }
import server/private_rows { Private }
import ../share/tree { Details }
import ./access
import ./state { State, Tree }

export query mine(user: User, db: State) -> List<Details> {
  access.own_trees(db, user).map(entry => entry.tree.details)
}

// Returns the new tree's id.
export mutation add(edit db: State, edit tx: Tx, details: Details) -> Text {
  check_felled(details, tx.now)
  id = tx.new_id()
  db.trees.insert(id, Private(tx.user_id, Tree { details }))
  id
}

// The server doesn't know the grower's time zone, so it goes by the one that's furthest ahead.
fn check_felled(details: Details, now: Moment) {
  if details.felled_on > time.date(now + 14h) {
    fail calls.invalid(
      "That day hasn't come yet. Enter a tree once it's felled.",
      field: "felled_on",
    )
  }
}
