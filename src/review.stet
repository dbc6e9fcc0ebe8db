// A forester accepts or excludes each tree.
import calls { Seen }
import server/backend { Tx, User }
import server/private_rows { Private }
import ../share/cells { Cell, VolumeTable }
import ../share/tree { Reason, Sample, Status, Verdict, Version }
import ./access
import ./roles { Role }
import ./state { Review, State, Tree }
import ./tabulate
import ./trees { ShownTree }

// A waiting tree, and what accepting it would do to the table.
pub data Candidate { tree: ShownTree, cell_now: Cell, cell_if_accepted: Cell, new_flags: Int }

pub data Queue { first: List<Candidate>, total: Int }

// The whole table is worked out again for each of these.
const candidates_shown = 10

export query queue(user: User, db: State) -> Queue {
  claim succeeds == (user.role >= Role.forester.rank())
  claim if succeeds {
    every candidate in result.first {
      candidate.tree.is_as_saved(db) and candidate.tree.status is :waiting
    }
  }

  // It has the ten earliest, and counts them all.
  claim if succeeds {
    result.total == db.waiting_ids().size
      and result.first.size == min(result.total, 10)
      and (every i, candidate in result.first { candidate.tree.version.id == db.waiting_ids()[i] })
  }

  (waiting, samples) = (access.waiting_ids(db, user), access.accepted_samples(db))
  current = tabulate.table_of(samples, db.plan)
  shown = waiting[..min(waiting.size, candidates_shown)].map(id => trees.one(user, db, id))
  first = shown.map(tree => try_out(tree, samples, current))
  Queue { first, total: waiting.size }
}

// This is 0 for someone who doesn't review.
export query waiting_count(user: User, db: State) -> Int {
  claim succeeds
    and result == if user.role >= Role.forester.rank() { db.waiting_ids().size } else { 0 }

  if access.is_forester(user) { access.waiting_ids(db, user).size } else { 0 }
}

fn try_out(tree: ShownTree, samples: List<Sample>, current: VolumeTable) -> Candidate {
  sample = tree.details.sample()
  trial = tabulate.table_of(samples + [sample], current.plan)
  Candidate {
    tree,
    cell_now: current.cell(sample.size),
    cell_if_accepted: trial.cell(sample.size),
    new_flags: trial.cells.count(
      cell => cell.is_suspicious and not current.cell(cell.size).is_suspicious
    ),
  }
}

export mutation accept(user: User, edit db: State, edit tx: Tx, seen: Seen<Version>) {
  claim succeeds == may_decide(old db, user, seen.value)
  claim if succeeds { has_decided(old db, db, seen.value.id, :accepted) }

  decide(user, edit db, edit tx, seen, :accepted)
}

export mutation exclude(
  user: User,
  edit db: State,
  edit tx: Tx,
  seen: Seen<Version>,
  reason: Reason,
) {
  claim succeeds == may_decide(old db, user, seen.value)
  claim if succeeds { has_decided(old db, db, seen.value.id, :excluded(reason)) }

  decide(user, edit db, edit tx, seen, :excluded(reason))
}

fn decide(user: User, edit db: State, edit tx: Tx, seen: Seen<Version>, verdict: Verdict) {
  entry = access.tree(db, user, seen.value.id, :review)
  entry.check_unchanged(seen)
  details = entry.tree.details
  review = Review { verdict, forester_id: tx.user_id, at: tx.now, details }
  revision = entry.tree.next_revision(tx.new_id())
  decided = Tree { details, revision, status: verdict.status(), last_review: review }
  db.put_tree(entry.id, Private(entry.grower_id, decided))
}

spec fn may_decide(db: State, user: User, seen: Version) -> Bool {
  user.role >= Role.forester.rank() and db.is_current(seen)
}

// That tree has the verdict, on the details that it had, and no other tree has changed.
spec fn has_decided(before: State, after: State, id: Str, verdict: Verdict) -> Bool {
  after.trees.differs_only_at(before.trees, id)
    and after.tree_at(id) is some(tree)
    and tree.details == before.tree_at(id)?.details
    and tree.last_review?.verdict == verdict
    and tree.status == if verdict is :accepted { Status.accepted } else { Status.excluded }
}
