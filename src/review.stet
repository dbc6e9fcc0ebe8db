// A forester accepts or excludes each tree.
import calls { Seen }
import server/backend { Tx, User }
import server/private_rows { Private }
import ../share/tree { Reason, Verdict, Version }
import ./access
import ./state { Review, State, Tree }

export mutation accept(user: User, edit db: State, edit tx: Tx, seen: Seen<Version>) {
  decide(user, edit db, edit tx, seen, :accepted)
}

export mutation exclude(
  user: User,
  edit db: State,
  edit tx: Tx,
  seen: Seen<Version>,
  reason: Reason,
) {
  decide(user, edit db, edit tx, seen, :excluded(reason))
}

fn decide(user: User, edit db: State, edit tx: Tx, seen: Seen<Version>, verdict: Verdict) {
  entry = access.tree(db, user, seen.value.id, :review)
  entry.check_unchanged(seen)
  details = entry.tree.details
  review = Review { verdict, forester_id: tx.user_id, at: tx.now, details }
  decided = Tree { details, revision: tx.new_id(), status: verdict.status(), last_review: review }
  db.trees.put(entry.id, Private(entry.grower_id, decided))
}
