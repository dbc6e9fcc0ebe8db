// The volume table, which every member may read.
import server/backend { User }
import ../share/cells { VolumeTable }
import ../share/measures { Volume }
import ../share/sizes { Extent, TreeSize }
import ./access
import ./state { State }
import ./tabulate

export query current(_user: User, db: State) -> VolumeTable {
  claim succeeds and result == tabulate.table_of(access.accepted_samples(db), db.plan)

  tabulate.table_of(access.accepted_samples(db), db.plan)
}

// The accepted volumes in one cell, starting with the least.
export query behind(_user: User, db: State, size: TreeSize) -> List<Volume> {
  claim succeeds and is_permutation(result, tabulate.volumes_at(access.accepted_samples(db), size))

  // So their order doesn't tell who entered which.
  claim succeeds and every i in 1..result.size { result[i - 1] <= result[i] }

  tabulate.volumes_at(access.accepted_samples(db), size).sorted()
}
