// Who may see and do what. Trees are private rows, and only this file's functions can open one for
// a query or a mutation (see the claim in main.stet).
import server/backend { User }
import server/private_rows { Private }
import ./roles { Role }
import ./state { State, Tree }

// A tree that the user may see.
pub data Entry { id: Text, grower_id: Text, tree: Tree }

pub fn is_forester(user: User) -> Bool { user.role >= Role.forester.rank() }

pub fn open(user: User, id: Str, stored: Private<Tree>) -> Entry? {
  // A tree is shown to its grower and to foresters, and to nobody else.
  claim (result is not none) == (stored.owner == user.id or user.role >= Role.forester.rank())

  reader = private_rows.read_as(if is_forester(user) { stored.owner } else { user.id })
  Entry { id, grower_id: stored.owner, tree: try stored.read(reader) }
}

// The newest comes first.
pub fn own_trees(db: State, user: User) -> List<Entry> {
  rows = db.trees.all_with_key(it => it.grower, user.id).reversed().to_list()
  rows.filter_map(((id, stored)) => open(user, id, stored))
}
