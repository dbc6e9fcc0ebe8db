// Who may see and do what. Trees, lots and prices are private rows, and only this file's functions
// can open one for a query or a mutation (see the claim in main.stet).
import calls { Seen }
import server/backend { User }
import server/private_rows { Private }
import ../share/price { Price }
import ../share/tree { Sample, Version }
import ./roles { Role }
import ./state { Lot, State, Tree }
import ../share/sizes

// A tree that the user may see.
pub data Entry { id: Text, grower_id: Text, tree: Tree }

pub fn Entry.version(self) -> Version { Version { id: @id, revision: @tree.revision } }

pub fn Entry.check_unchanged(self, seen: Seen<Version>) {
  seen.check_unchanged(
    @version(),
    "This tree has changed since you saw it. Look at it again first.",
  )
}

pub type Action = see | change | review

// Returns why the user may not do this to a tree that they can see, or none if they may. The page
// is sent these answers, so it offers only what the server would allow.
pub fn refusal(user: User, entry: Entry, action: Action) -> Str? {
  refusal_for(action, is_own: entry.grower_id == user.id, by_forester: is_forester(user))
}

table refusal_for(action: Action, is_own: Bool, by_forester: Bool) -> Str? {
  :see    | _     | _     => none
  :change | true  | _     => none
  :change | false | _     => "Only the grower who entered a tree can change it."
  :review | _     | true  => none
  :review | _     | false => "Only a forester can review trees."
}

pub fn is_forester(user: User) -> Bool { user.role >= Role.forester.rank() }

pub fn open(user: User, id: Str, stored: Private<Tree>) -> Entry? {
  // A tree is shown to its grower and to foresters, and to nobody else.
  claim (result is not none) == (stored.owner == user.id or user.role >= Role.forester.rank())

  reader = private_rows.read_as(if is_forester(user) { stored.owner } else { user.id })
  Entry { id, grower_id: stored.owner, tree: try stored.read(reader) }
}

// Someone else's tree gets the same answer as one that doesn't exist.
pub fn tree(db: State, user: User, id: Str, action: Action) -> Entry {
  missing = calls.not_found("That tree has been removed, or isn't one of yours.")
  stored = db.trees.get(id) else fail missing
  entry = open(user, id, stored) else fail missing
  if refusal(user, entry, action) is some(reason) { fail calls.forbidden(reason) }
  entry
}

// The newest comes first.
pub fn own_trees(db: State, user: User) -> List<Entry> {
  rows = db.trees.all_with_key(it => it.grower, user.id).reversed().to_list()
  rows.filter_map(((id, stored)) => open(user, id, stored))
}

// The earliest comes first.
pub fn all_trees(db: State, user: User) -> List<Entry> {
  check_is_forester(user)
  db.trees.all().to_list().filter_map(((id, stored)) => open(user, id, stored))
}

// The earliest comes first. There may be too many to open them all at once.
pub fn waiting_ids(db: State, user: User) -> List<Text> {
  claim succeeds == (user.role >= Role.forester.rank())
  claim if succeeds { result == db.waiting_ids() }
  claim if succeeds {
    every id in result { db.is_waiting(id) }
  }

  check_is_forester(user)
  db.trees.all().keys().filter(id => open(user, id, listed(db, id))?.tree.status == :waiting)
}

fn listed(db: State, id: Str) -> Private<Tree> { db.trees.get(id) else panic("each key has a row") }

fn check_is_forester(user: User) {
  if not is_forester(user) { fail calls.forbidden("Only a forester can review trees.") }
}

// This much of everyone's trees is for all members to see.
pub fn accepted_samples(db: State) -> List<Sample> {
  // Each accepted tree is there once, even if another has the same numbers, and nothing else is.
  claim result == db.trees.entries().filter_map(((_, stored)) => sample_of(stored))

  db.trees.all().keys().filter_map(id => sample_of(listed(db, id)))
}

pub fn sample_of(stored: Private<Tree>) -> Sample? {
  // A tree counts just while it's accepted, and then with the numbers that the forester saw.
  claim if stored.read(private_rows.read_as(stored.owner)) is some(saved) {
    if saved.status is :accepted {
      saved.last_review is some(review)
        and result == Sample {
          size: sizes.TreeSize.nearest(review.details.width, review.details.height),
          volume: review.details.volume,
        }
    } else {
      result is none
    }
  }

  felled = try stored.read(private_rows.read_as(stored.owner))
  if felled.status is :accepted { felled.details.sample() } else { none }
}

// Whatever the user's role, someone else's lot gets the same answer as one that doesn't exist.
pub fn own_lot(db: State, user: User, id: Str) -> Lot {
  claim succeeds == (db.lot_at(user.id, id) is not none)
  claim if succeeds {
    db.lot_at(user.id, id) is some(kept) and identical(kept, result)
  }

  missing = calls.not_found("That lot has been removed, or isn't one of yours.")
  stored = db.lots.get((user.id, id)) else fail missing
  stored.read(private_rows.read_as(user.id)) else fail missing
}

pub fn lot_to_change(db: State, user: User, id: Str) -> Lot {
  claim succeeds == (db.open_lot_at(user.id, id) is not none)
  claim if succeeds {
    db.lot_at(user.id, id) is some(kept) and identical(kept, result)
  }

  saved = own_lot(db, user, id)
  if saved.seal is not none {
    fail calls.forbidden(
      "This lot is sealed, so it can't be changed. You can copy it to a new one."
    )
  }

  saved
}

// The newest comes first.
pub fn own_lot_ids(db: State, user: User) -> List<Text> {
  db.lots.all().under(user.id).reversed().keys().map(((_, id)) => copy id)
}

// Whatever the user's role, there's no way to ask for someone else's.
pub fn own_price(db: State, user: User) -> Price? {
  claim result == db.price_of(user.id)

  stored = try db.prices.get(user.id)
  stored.read(private_rows.read_as(user.id))
}
