// All that more than one file of tests uses.
//
// `Server.FILE.NAME(…)` makes the call that the page would. A client's `send` sends it and returns
// the result, or fails as it would on the page. `post_call` returns the whole reply.
import calls { Edit, Seen }
import test_tabs { BrowserTab, open_blank_tab }
import time
import server/scenarios {
  Checkpoint, TestClient, anonymous, as_user, becomes_true, checkpoint, last_as_reply,
}
import ../share/lot { Count, KeptLine, Line, LineForm }
import ../share/measures { Centimeters, CubicMeters, Height, Meters, Volume, Width }
import ../share/price { Price }
import ../share/statement { ZoneMinutes }
import ../share/tally { Caveat, Totals }
import ../share/tree { Details, Status, Version }
import ./account
import ./lot_lines
import ./lots
import ./main { play_on }
import ./people
import ./prices
import ./reset
import ./review
import ./roles { Role }
import ./trees

// ## Starting the server

pub fn play(scene: fn()) { play_on([], scene) }

// Starts the server on the files that an earlier version saved. The scenes that saved them began at
// the usual time, and gave their calls idempotency keys that a new scene doesn't repeat.
pub fn play_on_saved(folder: [(Str, [u8])], scene: fn()) {
  paths = folder.map(((name, _)) => "data/{name}")
  play_on(List.filled_by(folder.size, i => (paths[i][..], folder[i].1)), scene)
}

// A scene of commit 51f4861 saved this.
// - Ann joined by herself, and Fern is a forester. Both have the usual password.
// - Ann has two accepted trees. One of 24 cm, 18 m and 0.4 m³ was felled on 1026-03-01, and one of
//   40 cm, 22 m and 1.25 m³ on 0000-01-01.
// - Bo has just been mailed `old_code_to_join`, and hasn't used it.
pub const old_data = embed "old_data/"
pub const old_code_to_join = "59ay-pmaa-styv"

// ## People

// The settings in `play` add an admin, who is `signed_in("admin")`.
pub fn signed_in(name: Str) -> TestClient {
  signing_in = Server.account.sign_in("{name}@example.com", "a-password")
  as_user(name).with_login(anonymous().post_call(signing_in))
}

// Returns someone whom the admin has invited, and their account's id.
pub fn invited(name: Str, role: Role = :grower) -> (TestClient, Text) {
  (admin, since) = (signed_in("admin"), checkpoint())
  admin.send(Server.people.invite(name, "{name}@example.com", role))
  anonymous().send(Server.reset.set_password(mailed_code(name, since), "a-password"))
  (signed_in(name), id_of(admin, name))
}

pub fn joined(name: Str) -> TestClient { invited(name).0 }

pub fn forester() -> TestClient { invited("fern", :forester).0 }

pub fn id_of(staff: TestClient, name: Str) -> Text {
  everyone = staff.send(Server.people.list())
  copy (everyone.first_where(it => it.email == "{name}@example.com") else panic("not listed")).id
}

// Returns the code in the newest mail to them, which starts with a link that ends in it.
pub fn mailed_code(name: Str, since: Checkpoint) -> Text {
  to_them: Text = "MAIL {name.lower_ascii()}@example.com"
  expect becomes_true(20s, () => not since.outgoing_calls(to_them).is_empty())
  line = copy last_as_reply(since.outgoing_calls(to_them)).body.lines()[0]
  Text(line.cut('#').1 else panic("that isn't a link"))
}

// ## Trees

pub fn day(text: Str) -> time.Date { time.Date.parse(text) else panic("that isn't a date") }

pub fn felled(width: Width, height: Height, volume: Volume) -> Details {
  Details { width, height, volume, felled_on: day("2027-02-10") }
}

// Returns the new tree's id.
pub fn enter(grower: TestClient, width: Width, height: Height, volume: Volume) -> Text {
  grower.send(Server.trees.add(felled(width, height, volume)))
}

// The tree as a screen that's up to date has it.
pub fn seen(viewer: TestClient, id: Str) -> Seen<Version> {
  Seen.of(viewer.send(Server.trees.one(id)).version)
}

pub fn status_of(viewer: TestClient, id: Str) -> Status { viewer.send(Server.trees.one(id)).status }

pub fn accept(by: TestClient, id: Str) { by.send(Server.review.accept(seen(by, id))) }

pub fn remeasure(grower: TestClient, id: Str, volume: Volume) {
  was = grower.send(Server.trees.one(id)).details
  _ = grower.send(Server.trees.update(id, Edit.of(was, Details { ..was, volume })))
}

// The tests of the screens work out their answers by hand from these accepted trees:
//
//            20 cm            24 cm   28 cm   32 cm
//     16 m   0.2, 0.24, 0.9                   0.58, 0.62
//     18 m                    0.4
pub fn accept_small_stand(grower: TestClient, by: TestClient) {
  ids = [
    enter(grower, 20, 16, 0.9), enter(grower, 18.5, 15.2, 0.2), enter(grower, 21, 16.4, 0.24),
    enter(grower, 32, 16, 0.62), enter(grower, 31, 16, 0.58), enter(grower, 24, 18, 0.4),
  ]
  for id in ids { accept(by, id) }
}

// Enters a generated tree, whose width is `column` times 4 cm and whose height is `row` times 2 m.
// A test draws those from ranges that suit it.
pub fn enter_drawn(grower: TestClient, column: Int, row: Int, liters: Int) -> Text {
  enter(grower, Centimeters.units(column * 40), Meters.units(row * 20), CubicMeters.units(liters))
}

// These sizes are close together, so that trees share cells, leave gaps and raise flags. Some are
// wider than the first plan.
type Column = Int where 12 <= it <= 17
type Row = Int where 8 <= it <= 9
type Liters = Int where 1 <= it <= 100_000
pub type DrawnStand = List<(Column, Row, Liters)> where it.size <= 6

pub fn accept_drawn_stand(by: TestClient, stand: DrawnStand) {
  for (column, row, liters) in stand { accept(by, enter_drawn(by, column, row, liters)) }
}

// These make the largest table, and its largest figure.
pub fn accept_extremes(by: TestClient) {
  for id in [enter(by, 6, 3, 0.005), enter(by, 152, 60, 100)] { accept(by, id) }
}

// ## Lots and prices

pub fn line(width: Width, height: Height, count: Count = 1) -> Line {
  Line { width, height, count }
}

pub fn north_ridge_lines() -> List<Line> {
  [
    line(20, 16, 10), line(21.9, 16.9), line(22, 15, 2), line(28, 16, 5), line(24, 17, 3),
    line(36, 16, 4),
  ]
}

// The tests of lots start with this one, and with these accepted trees, which are Fern's:
//
//            20 cm   24 cm   28 cm   32 cm
//     16 m   0.24                    0.6
//     18 m           0.3
pub data Ridge { ann: TestClient, fern: TestClient, id: Text, tree_ids: List<Text> }

pub fn north_ridge() -> Ridge {
  (ann, fern) = (invited("ann").0, forester())
  tree_ids: List<Text> = [
    enter(fern, 20, 16, 0.24),
    enter(fern, 32, 16, 0.6),
    enter(fern, 24, 18, 0.3),
  ]
  for tree_id in tree_ids { accept(fern, tree_id) }
  id = ann.send(Server.lots.add("North ridge"))
  for each_line in north_ridge_lines() { ann.send(Server.lot_lines.add(id, each_line.typed())) }
  Ridge { ann, fern, id, tree_ids }
}

pub fn lines_of(member: TestClient, id: Str) -> List<Line> {
  member.send(Server.lots.one(id)).lines.map(kept => kept.line)
}

pub fn kept_line(member: TestClient, id: Str, at: Int) -> KeptLine {
  member.send(Server.lots.one(id)).lines[at]
}

// The lot's own rows and the list have to agree.
pub fn total_of(member: TestClient, id: Str) -> (CubicMeters, List<Caveat>) {
  totals = Totals.of(member.send(Server.lots.one(id)).rows)
  expect member.send(Server.lots.mine()).first_where(it => it.id == id)?.totals == totals
  totals.total()
}

// These two are for pasting. Each has two good lines and a blank one.
pub const three_lines = "24,5\t18\t2\n\n30 16"
pub const ragged_lines = "24\t18\t\n\t\t\n20   16\t2\t\t"

// These three make a call from what a screen shows now, for a test to send when it likes.
pub fn correction(id: Str, was: KeptLine, now: Line) -> calls.ExportCall<LineForm> {
  Server.lot_lines.correct(id, was.id, Edit.of(was.form(), LineForm {
    ..was.form(),
    typed: now.typed(),
  }))
}

pub fn sealing(member: TestClient, id: Str, zone: ZoneMinutes = 0) -> calls.ExportCall<()> {
  Server.lots.seal(Seen.of(member.send(Server.lots.one(id)).statement()), zone)
}

pub fn removal(member: TestClient, id: Str) -> calls.ExportCall<()> {
  Server.lots.remove(Seen.of(member.send(Server.lots.one(id)).version))
}

pub fn price_of(member: TestClient) -> Price? { member.send(Server.prices.mine()) }

pub fn set_price(member: TestClient, price: Price?) {
  _ = member.send(Server.prices.update(Edit.of(price_of(member), price)))
}

// ## On the page

pub fn sign_in_by_form(tab: BrowserTab, name: Str, password: Str) {
  tab.type("Email", "{name}@example.com")
  tab.type("Password", password)
  tab.click("Sign in")
}

// Signs Ann in on a device that's set to this language. She has to have joined.
pub fn open_in(language: Str, address: Str) -> BrowserTab {
  tab = open_blank_tab()
  tab.set_language(language)
  tab.visit(address)
  sign_in_by_form(tab, "ann", "a-password")
  tab
}

pub fn fill_in(tab: BrowserTab, width: Str, height: Str, volume: Str) {
  tab.type("Trunk width (cm)", width)
  tab.type("Height (m)", height)
  tab.type("Measured volume (m³)", volume)
}

pub fn try_to_seal(tab: BrowserTab) {
  tab.click("Seal")
  tab.click("Seal it")
}

// An A4 sheet inside margins of 1 cm, in pixels.
pub const sheet_width = 718
const sheet_height = 1047

pub fn open_on_paper(reader: TestClient, address: Str) -> BrowserTab {
  tab = reader.open_tab(address)
  tab.resize(sheet_width, sheet_height)
  tab.set_printing(true)
  tab
}
