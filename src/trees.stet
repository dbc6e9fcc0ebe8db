// The trees that a grower has felled.
import calls { Edit, Seen }
import time
import server/backend { Tx, User }
import server/private_rows { Private }
import ../share/tree { Details, Status, Verdict, Version }
import ./access { Entry }
import ./account
import ./state { State, Tree, max_waiting_trees }

pub data ShownReview { verdict: Verdict, forester: Text, at: Moment, details: Details }

pub data ShownTree {
  version: Version,
  grower: Text,
  details: Details,
  status: Status,
  last_review: ShownReview?,
  may_change: Bool,
  may_review: Bool,
}

// What someone sees of a tree is what its version stands for.
pub spec fn ShownTree.is_as_saved(self, db: State) -> Bool {
  db.is_current(@version)
    and db.tree_at(@version.id) is some(saved)
    and saved.details == @details
    and saved.status == @status
}

pub fn shown(db: State, user: User, entry: Entry) -> ShownTree {
  ShownTree {
    version: entry.version(),
    grower: account.name_of(db, entry.grower_id),
    details: entry.tree.details,
    status: entry.tree.status,
    last_review: entry.tree.last_review.map(review => ShownReview {
      verdict: review.verdict,
      forester: account.name_of(db, review.forester_id),
      at: review.at,
      details: review.details,
    }),
    may_change: access.refusal(user, entry, :change) is none,
    may_review: access.refusal(user, entry, :review) is none,
  }
}

export query one(user: User, db: State, id: Text) -> ShownTree {
  claim if succeeds { result.version.id == id and result.is_as_saved(db) }

  shown(db, user, access.tree(db, user, id, :see))
}

// Returns the new tree's id.
export mutation add(edit db: State, edit tx: Tx, details: Details) -> Text {
  spec waiting = (old db).trees.rows_with(it => it.waiting, old tx.user_id)
  claim succeeds == (is_felling_day(details.felled_on, old tx.now) and waiting.size() < 1000)
  claim if succeeds {
    db.tree_at(result)?.details == details and db.trees.differs_only_at(old db.trees, result)
  }

  check_felled(details, tx.now)
  check_room(db, tx.user_id)
  id = tx.new_id()
  db.add_tree(id, Private(tx.user_id, Tree { details, revision: id }))
  id
}

// An edited tree waits for a forester again. Saving the form as it was changes nothing.
export mutation update(
  user: User,
  edit db: State,
  edit tx: Tx,
  id: Text,
  change: Edit<Details>,
) -> Details {
  // Its grower's edit is saved as it was typed, unless its day is too early or still to come.
  claim if (old db).grower_of(id) == user.id
      and (old db).tree_at(id) is some(was)
      and change.over(was.details) returns typed {
    succeeds == (typed == was.details or is_felling_day(typed.felled_on, old tx.now))
      and (fails or db.tree_at(id)?.details == typed)
      and (typed != was.details or db.tree_at(id) == was)
  }

  claim db.trees.differs_only_at(old db.trees, id)

  saved = access.tree(db, user, id, :change).tree
  details = change.over(saved.details)
  if details == saved.details { return details }

  check_felled(details, tx.now)
  edited = Tree { ..saved, details, revision: saved.next_revision(tx.new_id()), status: :waiting }
  db.put_tree(id, Private(tx.user_id, edited))
  details
}

export mutation remove(user: User, edit db: State, seen: Seen<Version>) {
  spec id = seen.value.id
  claim succeeds == ((old db).grower_of(id) == user.id and (old db).is_current(seen.value))
  claim if succeeds {
    db.tree_at(id) is none and db.trees.differs_only_at(old db.trees, id)
  }

  entry = access.tree(db, user, seen.value.id, :change)
  entry.check_unchanged(seen)
  db.remove_tree(seen)
}

fn check_felled(details: Details, now: Moment) {
  if details.felled_on.year < 1900 {
    fail calls.invalid("Enter a day in 1900 or later.", field: "felled_on")
  }

  // The server doesn't know the grower's time zone, so it goes by the one that's furthest ahead.
  if details.felled_on > time.date(now + 14h) {
    fail calls.invalid(
      "That day hasn't come yet. Enter a tree once it's felled.",
      field: "felled_on",
    )
  }
}

fn check_room(db: State, grower_id: Text) {
  if db.trees.count_by(it => it.waiting, grower_id) >= max_waiting_trees {
    fail calls.invalid(
      "You can have {max_waiting_trees.with_commas()} trees waiting at a time. Enter this one once a forester has reviewed some."
    )
  }
}

spec fn is_felling_day(day: time.Date, now: Moment) -> Bool {
  time.Date { year: 1900, month: 1, day: 1 } <= day <= time.date(now + 14h)
}
