// Proves that what a member is told doesn't depend on what's hidden in another's tree, lot or
// price. Nothing calls this code. Each function asks, changes one of those, and asks again.
import calls { CallError, Seen }
import error
import server/backend { User }
import server/private_rows { Private }
import ../share/cells { VolumeTable }
import ../share/measures { Volume }
import ../share/price { Price }
import ../share/sizes { TreeSize }
import ../share/statement { ShownLot }
import ../share/tree { Version }
import ./access
import ./lots { ListedLot }
import ./prices
import ./review { Queue }
import ./roles { Role }
import ./state { Lot, State, Tree }
import ./tree_lists { TreeRow }
import ./trees { ShownTree }
import ./volumes

// A refusal can give a secret away too.
type Outcome<T> = replied(T) | refused(CallError) | failed(error.Error)

fn outcome<T>(ask: fn() -> T fails CallError | error.Error) -> Outcome<T> {
  reply = ask() catch failure {
    match failure {
      CallError(refusal) => return :refused(refusal)
      error.Error(fault) => return :failed(fault)
    }
  }

  :replied(reply)
}

// This doesn't use access.stet, or a mistake there would change the rule along with the code.
fn is_hidden_from(user: User, row: Private<Tree>?) -> Bool {
  user.role < Role.forester.rank() and row?.owner != user.id
}

// Add each new query about trees here. `tree_lists.mine` has a claim of its own instead, since a
// proof can't tell that an index finds the same rows in a table that has changed.
data TreeReplies {
  one: Outcome<ShownTree>,
  everyones: Outcome<List<TreeRow>>,
  queue: Outcome<Queue>,
  waiting_count: Outcome<Int>,
}

fn ask_about_trees(db: State, user: User, id: Text) -> TreeReplies {
  TreeReplies {
    one: outcome(() => trees.one(user, db, id)),
    everyones: outcome(() => tree_lists.everyones(user, db)),
    queue: outcome(() => review.queue(user, db)),
    waiting_count: outcome(() => review.waiting_count(user, db)),
  }
}

// Another's tree may be entered, changed in any way or removed.
pub fn others_trees_leave_no_trace(
  edit db: State,
  user: User,
  asked_id: Text,
  id: Text,
  other: Private<Tree>?,
  seen: Seen<Version>,
) -> ProofOnly<Bool> fails nothing {
  proved require if other is none { seen.value.id == id and db.is_current(seen.value) }
  claim result

  if not (is_hidden_from(user, db.trees.get(id)) and is_hidden_from(user, other)) {
    return proof_only(true)
  }

  before = ask_about_trees(db, user, asked_id)
  if other is some(row) { db.put_tree(id, row) } else { db.remove_tree(seen) }
  after = ask_about_trees(db, user, asked_id)
  proof_only(identical(before, after))
}

data TableReplies {
  current: Outcome<VolumeTable>,
  behind: Outcome<List<Volume>>,
  lot: Outcome<ShownLot>,
  price: Outcome<Price?>,
}

fn ask_about_table(db: State, user: User, size: TreeSize, lot_id: Text) -> TableReplies {
  TableReplies {
    current: outcome(() => volumes.current(user, db)),
    behind: outcome(() => volumes.behind(user, db, size)),
    lot: outcome(() => lots.one(user, db, lot_id)),
    price: outcome(() => prices.mine(user, db)),
  }
}

// Of a tree that isn't accepted, anything may change, even its grower. Of one that is, anything but
// its cell and its volume may.
pub fn table_tells_only_cell_and_volume(
  edit db: State,
  user: User,
  size: TreeSize,
  lot_id: Text,
  id: Text,
  other: Private<Tree>,
) -> ProofOnly<Bool> fails nothing {
  claim result

  saved = db.trees.get(id) else return proof_only(true)
  if access.sample_of(saved) != access.sample_of(other) { return proof_only(true) }
  (samples_before, before) = (access.accepted_samples(db), ask_about_table(db, user, size, lot_id))
  db.put_tree(id, other)
  (samples_after, after) = (access.accepted_samples(db), ask_about_table(db, user, size, lot_id))
  prove identical(samples_before, samples_after)
  proof_only(identical(before, after))
}

// Whatever the user's role, another's lot may be made, changed in any way or removed.
pub fn others_lots_leave_no_trace(
  edit db: State,
  user: User,
  size: TreeSize,
  asked_id: Text,
  member_id: Text,
  id: Text,
  other: Lot?,
) -> ProofOnly<Bool> fails nothing {
  claim result

  if member_id == user.id { return proof_only(true) }
  (samples_before, before) =
    (access.accepted_samples(db), ask_about_table(db, user, size, asked_id))
  if other is some(saved) { db.put_lot(member_id, id, saved) } else { db.remove_lot(member_id, id) }
  (samples_after, after) = (access.accepted_samples(db), ask_about_table(db, user, size, asked_id))
  prove identical(samples_before, samples_after)
  proof_only(identical(before, after))
}

// Whatever the user's role, another's price may be set, changed or cleared.
pub fn others_prices_leave_no_trace(
  edit db: State,
  user: User,
  size: TreeSize,
  lot_id: Text,
  member_id: Text,
  other: Price?,
) -> ProofOnly<Bool> fails nothing {
  claim result

  if member_id == user.id { return proof_only(true) }
  before = ask_about_table(db, user, size, lot_id)
  db.set_price(member_id, other)
  proof_only(identical(before, ask_about_table(db, user, size, lot_id)))
}
