// A member's lots of standing trees.
import calls { Edit, Seen }
import fields
import time
import server/backend { Tx, User }
import ../share/cells { VolumeTable }
import ../share/lot { LotName, LotVersion }
import ../share/price { Price }
import ../share/statement { ShownLot, Statement, ZoneMinutes, changed_since_seen }
import ../share/tally { Row, Totals }
import ./access
import ./account
import ./state { Lot, Seal, State, max_lots }
import ./tabulate
import ./volumes

export query one(user: User, db: State, id: Text) -> ShownLot {
  claim succeeds == (db.lot_at(user.id, id) is not none)
  claim if succeeds {
    db.lot_at(user.id, id) is some(kept)
      and result.version == LotVersion { id, revision: kept.revision }
      and result.name == kept.name
      and result.lines == kept.lines
      and result.rows == rows_now(db, kept)
      and result.price == price_now(db, user, kept)
      and result.sealed_on == kept.seal?.day
      and (kept.seal is none or result.member == kept.seal?.member)
  }

  saved = access.own_lot(db, user, id)
  ShownLot {
    version: LotVersion { id, revision: saved.revision },
    name: saved.name,
    member: saved.seal?.member else account.name_of(db, user.id),
    lines: saved.lines,
    rows: lot_rows(saved, volumes.current(user, db)),
    price: lot_price(saved, access.own_price(db, user)),
    sealed_on: saved.seal?.day,
  }
}

pub data ListedLot { id: Text, name: Text, totals: Totals, price: Price?, sealed_on: time.Date? }
pub ListedLot is fields.Fields

// The newest comes first.
export query mine(user: User, db: State) -> List<ListedLot> {
  claim if succeeds {
    every listed in result {
      db.lot_at(user.id, listed.id) is some(kept)
        and listed.name == kept.name
        and listed.totals == Totals.of(rows_now(db, kept))
        and listed.price == price_now(db, user, kept)
        and listed.sealed_on == kept.seal?.day
    }
  }

  (current, own_price) = (volumes.current(user, db), access.own_price(db, user))
  access.own_lot_ids(db, user).map(id => {
    saved = access.own_lot(db, user, id)
    ListedLot {
      id,
      name: saved.name,
      totals: Totals.of(lot_rows(saved, current)),
      price: lot_price(saved, own_price),
      sealed_on: saved.seal?.day,
    }
  })
}

fn lot_rows(saved: Lot, current: VolumeTable) -> List<Row> {
  if saved.seal is some(sealed) {
    sealed.rows
  } else {
    tally.rows_of(saved.lines_without_ids(), current)
  }
}

// A sealed lot's rows are its own, and an open one's come from the table as it is now.
spec fn rows_now(db: State, kept: Lot) -> [Row] {
  if kept.seal is some(sealed) { return sealed.rows }
  tally.rows_of(kept.lines_without_ids(), tabulate.table_of(access.accepted_samples(db), db.plan))
}

fn lot_price(saved: Lot, own_price: Price?) -> Price? {
  if saved.seal is some(sealed) { sealed.price } else { own_price }
}

// A lot that was sealed with no price never gets one.
spec fn price_now(db: State, user: User, kept: Lot) -> Price? {
  if kept.seal is none { db.price_of(user.id) } else { kept.seal?.price }
}

// Returns the new lot's id.
export mutation add(user: User, edit db: State, edit tx: Tx, name: LotName) -> Text {
  keep_new(user, edit db, edit tx, Lot { name })
}

// Returns the copy's id.
export mutation duplicate(user: User, edit db: State, edit tx: Tx, id: Text) -> Text {
  claim if succeeds {
    (old db).lot_at(user.id, id) is some(original)
      and db.open_lot_at(user.id, result) is some(made)
      and made.name == original.name
      and made.lines == original.lines
      and db.lots.differs_only_at(old db.lots, (user.id, result))
  }

  keep_new(user, edit db, edit tx, Lot { ..access.own_lot(db, user, id), seal: none })
}

export mutation rename(user: User, edit db: State, id: Text, change: Edit<LotName>) -> LotName {
  saved = access.lot_to_change(db, user, id)
  name = change.over(saved.name)
  if name != saved.name { db.put_lot(user.id, id, Lot { ..saved, name }) }
  name
}

export mutation seal(
  user: User,
  edit db: State,
  edit tx: Tx,
  seen: Seen<Statement>,
  zone: ZoneMinutes,
) {
  spec agreed = seen.value
  claim succeeds
    == ((old db).open_lot_at(user.id, agreed.id) is some(was)
      and was.lines.size > 0
      and agreed.name == was.name
      and agreed.member == account.name_of(old db, user.id)
      and agreed.lines == was.lines_without_ids()
      and agreed.rows == rows_now(old db, was)
      and agreed.price == (old db).price_of(user.id))

  // What's kept is what the member saw.
  claim if succeeds {
    db.lot_at(user.id, agreed.id) is some(kept)
      and kept.name == agreed.name
      and kept.lines_without_ids() == agreed.lines
      and kept.lines == (old db).lot_at(user.id, agreed.id)?.lines
      and kept.seal?.member == agreed.member
      and kept.seal?.rows == agreed.rows
      and kept.seal?.price == agreed.price
      and db.lots.differs_only_at(old db.lots, (user.id, agreed.id))
  }

  id = seen.value.id
  saved = access.lot_to_change(db, user, id)
  current = one(user, db, id)
  seen.check_unchanged(current.statement(), changed_since_seen)
  if saved.lines.is_empty() { fail calls.invalid("Add a line before you seal this lot.") }

  sealed = Seal {
    day: time.date(tx.now + 1m * zone),
    member: current.member,
    rows: current.rows,
    price: current.price,
  }

  db.put_lot(user.id, id, Lot { ..saved, seal: sealed })
}

export mutation remove(user: User, edit db: State, seen: Seen<LotVersion>) {
  claim succeeds == ((old db).lot_at(user.id, seen.value.id)?.revision == seen.value.revision)
  claim if succeeds {
    db.lot_at(user.id, seen.value.id) is none
      and db.lots.differs_only_at(old db.lots, (user.id, seen.value.id))
  }

  id = seen.value.id
  revision = access.own_lot(db, user, id).revision
  seen.check_unchanged(
    LotVersion { id, revision },
    "This lot has changed since you saw it. Look at it again first.",
  )
  db.remove_lot(user.id, id)
}

fn keep_new(user: User, edit db: State, edit tx: Tx, take lot: Lot) -> Text {
  if db.lots.count_under(user.id) >= max_lots {
    fail calls.invalid("You can keep {max_lots} lots. Remove one to make room for another.")
  }

  id = tx.new_id()
  db.add_lot(user.id, id, lot)
  id
}
