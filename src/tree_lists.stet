// Lists of trees, which the page sorts and filters.
import fields
import server/backend { User }
import ../share/tree { Details, Status }
import ./access { Entry }
import ./account
import ./state { State }

pub data TreeRow { id: Text, grower: Text, details: Details, status: Status }
pub TreeRow is fields.Fields

fn row_for(db: State, entry: Entry) -> TreeRow {
  TreeRow {
    id: entry.id,
    grower: account.name_of(db, entry.grower_id),
    details: entry.tree.details,
    status: entry.tree.status,
  }
}

export query mine(user: User, db: State) -> List<TreeRow> {
  claim succeeds and every row in result {
    db.grower_of(row.id) == user.id
      and db.tree_at(row.id) is some(saved)
      and row == TreeRow {
        id: row.id,
        grower: account.name_of(db, user.id),
        details: saved.details,
        status: saved.status,
      }
  }

  access.own_trees(db, user).map(entry => row_for(db, entry))
}

export query everyones(user: User, db: State) -> List<TreeRow> {
  access.all_trees(db, user).map(entry => row_for(db, entry)).reversed()
}
