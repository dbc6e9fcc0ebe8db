// Scenes get their users from `joined` and `signed_in`, and from people.tests.
import test_tabs { BrowserTab, css, open_tab }
import server/scenarios {
  Checkpoint, Reply, TestClient, anonymous, as_user, becomes_true, checkpoint, last_as_reply, wait,
}
import ./helpers { forester, old_code_to_join, play_on_old_data }
import ./main { play }
import ./people
import ./people { invited }
import ./trees { fill_in }
import ./tree_lists

// `Server.FILE.NAME(…)` makes the call that the page would. A client's `send` sends it and returns
// the result, or fails as it would on the page. `post_call` returns the whole reply.
pub fn joined(name: Str) -> TestClient { invited(name).0 }

// Returns the code in the newest mail to them, which starts with a link that ends in it.
pub fn mailed_code(name: Str, since: Checkpoint) -> Text {
  to_them: Text = "MAIL {name.lower_ascii()}@example.com"
  expect becomes_true(20s, () => not since.outgoing_calls(to_them).is_empty())
  line = copy last_as_reply(since.outgoing_calls(to_them)).body.lines()[0]
  Text(line.cut('#').1 else panic("that isn't a link"))
}

// The settings in `play` add an admin, who is `signed_in("admin")`.
pub fn signed_in(name: Str) -> TestClient {
  signing_in = Server.account.sign_in("{name}@example.com", "a-password")
  as_user(name).with_login(anonymous().post_call(signing_in))
}

pub fn sign_in_by_form(tab: BrowserTab, name: Str, password: Str) {
  tab.type("Email", "{name}@example.com")
  tab.type("Password", password)
  tab.click("Sign in")
}

test "signing in takes the right password, which its owner can change" with scenarios, test_tabs {
  play(() => {
    (_, tab) = (joined("ann"), open_tab("/"))
    sign_in_by_form(tab, "ann", "a-wrong-one")
    expect tab.is_visible("Those details don't match an account.")
    sign_in_by_form(tab, "ann", "a-password")
    tab.visit("/account")
    tab.type("Current password", "a-password")
    tab.type("New password", "another-password")
    tab.click("Change password")
    expect tab.is_visible("Your password has been changed.")
  })
}

// The page has no such call, so the request is written out. `code` is JSON.
fn ask_to_join(name: Str, code: Str) -> Reply {
  login = "\"email\":\"{name}@example.com\",\"password\":\"a-password\""
  anonymous().post("/_calls/account/join", "\{\"name\":\"{name}\",{login},\"code\":{code}}")
}

fn names_in_people(staff: TestClient) -> List<Text> {
  staff.send(Server.people.list()).map(person => person.name)
}

test "a visitor can't join, until a forester invites them" with scenarios, test_tabs {
  play(() => {
    (fern, tab, since) = (forester(), open_tab("/"), checkpoint())
    expect ask_to_join("ann", "null").status() == 400
    wait(1m)
    expect since.outgoing_calls("MAIL").is_empty() and names_in_people(fern) == ["Admin", "fern"]
    expect tab.texts(css("button, a")) == ["Sign in", "Forgot your password?"]
    expect tab.is_visible("To join, ask a forester for an invitation.")

    fern.send(Server.people.invite("ann", "ann@example.com", :grower))
    tab.visit("/reset#{mailed_code("ann", since)}")
    tab.type("Password", "a-password")
    tab.click("Set password")
    tab.click("Sign in with it")
    sign_in_by_form(tab, "ann", "a-password")
    tab.click("Enter a felled tree")
    fill_in(tab, "24", "16", "0.35")
    tab.click("Send to the forester")
    expect fern.send(Server.tree_lists.everyones()).map(row => row.grower) == ["ann"]
    expect not signed_in("ann").send(Server.account.is_forester())
  })
}

test "a code to join that was mailed earlier doesn't work, and its owner can be invited"
    with scenarios {
  play_on_old_data(() => {
    expect ask_to_join("bo", "\"{old_code_to_join}\"").status() == 400
    expect signed_in("admin").send(Server.people.list()).map(it => (it.name[..], it.role))
      == [("Admin", :admin), ("ann", :grower), ("fern", :forester)]
    expect signed_in("ann").send(Server.tree_lists.mine()).size == 2
    expect invited("bo").0.send(Server.account.my_name()) == "bo"
  })
}
