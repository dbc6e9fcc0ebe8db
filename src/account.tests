// Signing in, and joining by invitation.
import test_tabs { css, open_tab }
import server/scenarios { Reply, TestClient, anonymous, checkpoint, wait }
import ./helpers {
  fill_in, forester, invited, joined, mailed_code, old_code_to_join, old_data, play, play_on_saved,
  sign_in_by_form, signed_in,
}
import ./people
import ./tree_lists

test "signing in takes the right password, which its owner can change" with scenarios, test_tabs {
  play(() => {
    (_, tab) = (joined("ann"), open_tab("/"))
    sign_in_by_form(tab, "ann", "a-wrong-one")
    expect tab.is_visible("Those details don't match an account.")
    sign_in_by_form(tab, "ann", "a-password")
    tab.visit("/account")
    tab.type("Current password", "a-password")
    tab.type("New password", "another-password")
    tab.click("Change password")
    expect tab.is_visible("Your password has been changed.")
  })
}

// The page has no such call, so the request is written out. `code` is JSON.
fn ask_to_join(name: Str, code: Str) -> Reply {
  login = "\"email\":\"{name}@example.com\",\"password\":\"a-password\""
  anonymous().post("/_calls/account/join", "\{\"name\":\"{name}\",{login},\"code\":{code}}")
}

fn names_in_people(staff: TestClient) -> List<Text> {
  staff.send(Server.people.list()).map(person => person.name)
}

test "a visitor can't join, until a forester invites them" with scenarios, test_tabs {
  play(() => {
    (fern, tab, since) = (forester(), open_tab("/"), checkpoint())
    expect ask_to_join("ann", "null").status() == 400
    wait(1m)
    expect since.outgoing_calls("MAIL").is_empty() and names_in_people(fern) == ["Admin", "fern"]
    expect tab.texts(css("button, a")) == ["Sign in", "Forgot your password?"]
    expect tab.is_visible("To join, ask a forester for an invitation.")

    fern.send(Server.people.invite("ann", "ann@example.com", :grower))
    tab.visit("/reset#{mailed_code("ann", since)}")
    tab.type("Password", "a-password")
    tab.click("Set password")
    tab.click("Sign in with it")
    sign_in_by_form(tab, "ann", "a-password")
    tab.click("Enter a felled tree")
    fill_in(tab, "24", "16", "0.35")
    tab.click("Send to the forester")
    expect fern.send(Server.tree_lists.everyones()).map(row => row.grower) == ["ann"]
    expect not signed_in("ann").send(Server.account.is_forester())
  })
}

test "a code to join that was mailed earlier doesn't work, and its owner can be invited"
    with scenarios {
  play_on_saved(old_data, () => {
    expect ask_to_join("bo", "\"{old_code_to_join}\"").status() == 400
    expect signed_in("admin").send(Server.people.list()).map(it => (it.name[..], it.role))
      == [("Admin", :admin), ("ann", :grower), ("fern", :forester)]
    expect signed_in("ann").send(Server.tree_lists.mine()).size == 2
    expect invited("bo").0.send(Server.account.my_name()) == "bo"
  })
}
