// What the server saves, and the rules that it follows. Rows are held in memory, and each change is
// synced to a log on disk before the reply is sent.
import calls { Seen }
import time
import server/members
import server/private_rows { Private }
import server/saved_state
import server/store
import ../share/lot { KeptLine, Line, LotName, max_lines }
import ../share/plan { Plan }
import ../share/price { Price }
import ../share/tally { Row }
import ../share/tree { Details, Status, Verdict, Version }
import ./roles { Role }

// A form shows the message that follows each `where`.
pub type UserName = Text
  where not it.is_blank() and it.char_count() <= 100, "Enter a name of up to 100 characters."

// A forester's decision, with the details that they decided on.
pub data Review { verdict: Verdict, forester_id: Text, at: Moment, details: Details }

// An edited tree keeps its last review, so that the forester can see what has changed. Any tree
// that isn't waiting has just the details and the status that its review gave it.
pub data Tree {
  details: Details,
  revision: Text,
  status: Status = :waiting,
  last_review: Review? = none,
}
  where status is :waiting
    or (last_review is some(review)
      and review.details == details
      and review.verdict.status() == status)

// The store's ids go up, but a proof doesn't know that. One that doesn't is added to the end, so
// that the tree can still be changed.
pub fn Tree.next_revision(self, new_id: Str) -> Text {
  claim result > @revision

  if new_id > @revision { new_id } else { "{@revision}-{new_id}" }
}

// Only its grower can remove a tree, so this limits what one account can save unchecked.
pub const max_waiting_trees = 1000

// Both are by grower. Any code can search them, so put nothing more of a tree in their keys.
pub data TreeIndexes { grower: store.Index<Text>, waiting: store.Index<Text> }

pub TreeIndexes is store.Indexes<Text, Private<Tree>> {
  fn add_keys(edit self, _id: Text, stored: Private<Tree>) {
    @grower.add(stored.owner)
    if stored.read_for_index(@waiting).status is :waiting { @waiting.add(stored.owner) }
  }
}

pub const max_lots = 100

// All that a sealed lot shows besides its name and lines, so it never needs the table or its
// member's price again.
pub data Seal { day: time.Date, member: Text, rows: List<Row>, price: Price? = none }

pub data Lot {
  name: LotName,
  revision: Int = 0,
  lines: List<KeptLine> = [],
  next_line_id: Int = 0,
  seal: Seal? = none,
} where lines.size <= max_lines and (seal is none or lines.size > 0)

pub fn Lot.lines_without_ids(self) -> List<Line> { @lines.map(kept => kept.line) }

pub type State {
  // By user id. Show these to others, and not email addresses.
  pub names: store.Table<Text, UserName> = store.Table(),

  // By id. Each is private to its grower, and other files change them by the methods below.
  pub readonly trees: store.Table<Text, Private<Tree>, store.InMemory, TreeIndexes> = store.Table(),
  pub plan: Plan = Plan {},

  // By member and id. Each is private to its member.
  pub readonly lots: store.Table<(Text, Text), Private<Lot>> = store.Table(),

  // By member, to whom it's private. One who has no price has no row.
  pub readonly prices: store.Table<Text, Private<Price>> = store.Table(),
}

pub fn State.add_tree(edit self, id: Text, take row: Private<Tree>) { @trees.insert(id, row) }
pub fn State.put_tree(edit self, id: Text, take row: Private<Tree>) { @trees.put(id, row) }

// Only a page can make a Seen (see main.stet), so an id alone isn't enough to remove a tree.
pub fn State.remove_tree(edit self, seen: Seen<Version>) {
  proved require @is_current(seen.value)

  @trees.remove(seen.value.id)
}

pub fn State.add_lot(edit self, member_id: Text, id: Text, take lot: Lot) {
  @lots.insert((member_id, id), Private(member_id, lot))
}

// A lot's screen relies on the revision going up by just one (site/src/seal_stop.stet).
pub fn State.put_lot(edit self, member_id: Text, id: Text, lot: Lot) {
  @lots.put((member_id, id), Private(member_id, Lot { ..lot, revision: lot.revision + 1 }))
}

pub fn State.remove_lot(edit self, member_id: Text, id: Text) { @lots.remove((member_id, id)) }

pub fn State.set_price(edit self, member_id: Text, price: Price?) {
  if price is some(given) {
    @prices.put(member_id, Private(member_id, given))
  } else {
    @prices.remove(member_id)
  }
}

pub State is store.Tables

pub const database = saved_state.Database<State>.new()

// Users sign in with an email address that they've shown is theirs. Their session is in a cookie.
pub const store_options: saved_state.Options = saved_state.Options {
  members: members.Options {
    token_transport: :cookie,
    names: :confirmed_emails,
    // So that an admin who leaves can be removed by another. Any admin can then demote or disable
    // the rest.
    top_role: Role.admin.rank(),
  },
}

pub State is saved_state.Stored {
  keeps_members = true
  keeps_jobs = true
  staff_role = Role.forester.rank()  // The lowest rank for an export that takes `Staff`.

  // This runs after every change, whichever mutation, job or sign-up made it. If a rule is broken,
  // nothing is saved. Each `proved require` has its rule proved of every change too, and those in
  // the functions below can only be proved so long as this one has some of its own.
  fn rules(before: State, after: State, edit tx: saved_state.Tx) {
    // A new table doesn't compile until it's listed here.
    State { names, plan, trees: _, lots: _, prices: _ } = after

    only_own_name = tx.keeps_rule(
      "only a forester can set someone else's name",
      names.all_changes(before.names, (member_id, _, _) => member_id == tx.user_id)
        or tx.role >= Role.forester.rank(),
    )
    proved require only_own_name

    only_foresters_plan = tx.keeps_rule(
      "only a forester changes the plan",
      plan == before.plan or tx.role >= Role.forester.rank(),
    )
    proved require only_foresters_plan

    tree_rules(before, after, edit tx)
    lot_rules(before, after, edit tx)
    price_rules(before, after, edit tx)
  }
}

fn tree_rules(before: State, after: State, edit tx: saved_state.Tx) {
  only_own_trees = tx.keeps_rule(
    "only its grower enters or removes a tree, and it stays theirs",
    after.trees.all_changes(before.trees, (_, was, now) => match (was?.owner, now?.owner) {
      (some(grower), none) | (none, some(grower)) => grower == tx.user_id
      (old_grower, new_grower) => old_grower == new_grower
    }),
  )
  proved require only_own_trees

  edits_wait = tx.keeps_rule(
    "only its grower edits a tree, and a new or edited one waits",
    after.trees.all_changes(before.trees, (_, was, now) => {
      tree = contents(now) else return true
      if tree.status is :waiting {
        now?.owner == tx.user_id
      } else {
        contents(was)?.details == tree.details
      }
    }),
  )
  proved require edits_wait

  only_foresters_decide = tx.keeps_rule(
    "only a forester accepts or excludes, in their own name",
    after.trees.all_changes(before.trees, (_, was, now) => {
      tree = contents(now) else return true
      not is_decided(contents(was), tree)
        or (tx.role >= Role.forester.rank() and tree.last_review?.forester_id == tx.user_id)
    }),
  )
  proved require only_foresters_decide

  // A revision that only differed from the last could come round again, and match an old screen.
  revisions_advance = tx.keeps_rule(
    "each change gives a tree a later revision",
    after.trees.all_changes(before.trees, (_, was, now) => {
      (some(earlier), some(later)) = (contents(was), contents(now)) else return true
      later == earlier or later.revision > earlier.revision
    }),
  )
  proved require revisions_advance

  // This isn't in the type, because some trees were saved with an earlier day, and have to open.
  days_are_recent = tx.keeps_rule(
    "a new or edited tree was felled in 1900 or later",
    after.trees.all_changes(before.trees, (_, was, now) => {
      tree = contents(now) else return true
      tree.details.felled_on.year >= 1900 or contents(was)?.details == tree.details
    }),
  )
  proved require days_are_recent

  // An edit isn't held to this, so that a mistake can always be corrected.
  few_waiting = tx.keeps_rule(
    "a new tree doesn't leave its grower with too many waiting",
    after.trees.all_changes(before.trees, (_, was, now) => {
      (none, some(entered)) = (was, now) else return true
      after.trees.count_by(it => it.waiting, entered.owner) <= max_waiting_trees
    }),
  )
  proved require few_waiting
}

fn lot_rules(before: State, after: State, edit tx: saved_state.Tx) {
  only_own_lots = tx.keeps_rule(
    "only its member makes, changes or removes a lot",
    after.lots.all_changes(before.lots, (key, _, now) => {
      key.0 == tx.user_id and (now is none or now?.owner == tx.user_id)
    }),
  )
  proved require only_own_lots

  few_lots = tx.keeps_rule(
    "a new lot doesn't leave its member with too many",
    after.lots.all_changes(before.lots, (key, was, _) => {
      was is not none or after.lots.count_under(key.0) <= max_lots
    }),
  )
  proved require few_lots

  seals_last = tx.keeps_rule(
    "a sealed lot can only be removed",
    after.lots.all_changes(before.lots, (_, was, now) => {
      contents(was)?.seal is none or now is none or now == was
    }),
  )
  proved require seals_last

  sealed_as_it_was = tx.keeps_rule(
    "a lot is sealed with the name and lines that it had",
    after.lots.all_changes(before.lots, (_, was, now) => {
      later = contents(now) else return true
      later.seal is none
        or (contents(was) is some(earlier)
          and earlier.name == later.name
          and earlier.lines == later.lines)
    }),
  )
  proved require sealed_as_it_was
}

fn price_rules(before: State, after: State, edit tx: saved_state.Tx) {
  only_own_price = tx.keeps_rule(
    "only its member sets, changes or clears a price",
    after.prices.all_changes(before.prices, (member_id, _, now) => {
      member_id == tx.user_id and (now is none or now?.owner == tx.user_id)
    }),
  )
  proved require only_own_price
}

// The rules look inside everyone's trees and lots. The claim in main.stet keeps other code from
// using this.
fn contents<T: Copy>(row: Private<T>?) -> T? {
  stored = try row
  stored.read(private_rows.read_as(stored.owner))
}

// Whether a change gives a tree another review, or any new status but waiting.
fn is_decided(was: Tree?, now: Tree) -> Bool {
  now.last_review != was?.last_review or (now.status != :waiting and was?.status != now.status)
}

// ## For claims

// What claims call the tree that's saved under an id, and its grower.
pub spec fn State.tree_at(self, id: Str) -> Tree? { contents(@trees.row(id)) }
pub spec fn State.grower_of(self, id: Str) -> Text? { @trees.row(id)?.owner }
pub spec fn State.is_waiting(self, id: Str) -> Bool { @tree_at(id)?.status == :waiting }

// Ids go up, so the earliest comes first.
pub spec fn State.waiting_ids(self) -> [Text] {
  @trees.entries().map(((id, _)) => id).filter(id => @is_waiting(id))
}

// Revisions only go up, so the tree hasn't changed since it had this version.
pub spec fn State.is_current(self, version: Version) -> Bool {
  @tree_at(version.id)?.revision == version.revision
}

// What claims call the lot that a member has under an id.
pub spec fn State.lot_at(self, member_id: Str, id: Str) -> Lot? {
  stored = try @lots.row((member_id, id))
  stored.read(private_rows.read_as(member_id))
}

pub spec fn State.open_lot_at(self, member_id: Str, id: Str) -> Lot? {
  saved = try @lot_at(member_id, id)
  if saved.seal is none { saved } else { none }
}

pub spec fn State.price_of(self, member_id: Str) -> Price? {
  stored = try @prices.row(member_id)
  stored.read(private_rows.read_as(member_id))
}
