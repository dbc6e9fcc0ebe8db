// Entering, editing, listing and removing trees.
import test_tabs { BrowserTab, css, open_tab }
import server/scenarios { TestClient, anonymous, served_routes, wait }
import ./helpers {
  accept, day, enter, felled, fill_in, forester, invited, joined, north_ridge, old_data, play,
  play_on_saved, remeasure, seen, sign_in_by_form, signed_in, status_of,
}
import ./review
import ./roles { Role }
import ./tree_lists
import ./volumes

with scenarios

test "a grower's list has just their own trees, newest first" {
  play(() => {
    (ann, bo) = (joined("ann"), joined("bo"))
    _ = ann.send(Server.trees.add(felled(24, 16, 0.35)))
    _ = bo.send(Server.trees.add(felled(28, 16, 0.48)))
    _ = ann.send(Server.trees.add(felled(32, 18, 0.7)))
    expect ann.send(Server.tree_lists.mine()).map(row => row.details)
      == [felled(32, 18, 0.7), felled(24, 16, 0.35)]
    expect anonymous().send(Server.tree_lists.mine()) fails e and e.kind is :signed_out
  })
}

// The page wouldn't send these, so the request is written out.
test "the server takes each measurement up to its limits, and no further" {
  play(() => {
    ann = joined("ann")
    expect status_for(ann, "6", "3", "0.001") == 200 and status_for(ann, "152", "60", "100") == 200
    for width in ["5.9", "152.1"] { expect status_for(ann, width, "16", "0.35") == 400 }
    for height in ["2.9", "60.1"] { expect status_for(ann, "24", height, "0.35") == 400 }
    for volume in ["0", "100.001"] { expect status_for(ann, "24", "16", volume) == 400 }
    expect ann.send(Server.tree_lists.mine()).size == 2
  })
}

fn status_for(grower: TestClient, width: Str, height: Str, volume: Str) -> Int {
  numbers = "\"width\":{width},\"height\":{height},\"volume\":{volume}"
  grower.post("/_calls/trees/add", `{"details":{"felled_on":"2027-02-10",` + numbers + `}}`)
    .status()
}

test "a tree can be felled today, but not tomorrow" {
  play(() => {
    (ann, details) = (joined("ann"), felled(24, 16, 0.35))
    _ = ann.send(Server.trees.add(Details { ..details, felled_on: day("2027-03-01") }))
    expect ann.send(Server.trees.add(Details { ..details, felled_on: day("2027-03-02") })) fails e
      and e.message.contains("hasn't come yet")

    // At 10:00 UTC, the next day begins in Kiribati.
    wait(1h)
    _ = ann.send(Server.trees.add(Details { ..details, felled_on: day("2027-03-02") }))
  })
}

test "a felling day begins at 10:00 UTC on the day before, which is midnight in Kiribati" {
  (eve, felled_on) =
    each(("2027-03-01", "2027-03-02"), ("2027-12-31", "2028-01-01"), ("2028-02-28", "2028-02-29"))
  details = Details { ..felled(24, 16, 0.35), felled_on: day(felled_on) }
  begins = time.parse("{eve}T10:00:00Z") else panic("that isn't a time")
  expect check_felled(details, begins - 1ms) fails e and e.message.contains("hasn't come yet")
  expect check_felled(details, begins) succeeds
}

test "any edit makes an accepted tree wait again, but saving it unchanged doesn't" {
  play(() => {
    (ann, fern, was) = (joined("ann"), forester(), felled(24, 16, 0.35))
    id = ann.send(Server.trees.add(was))
    accept(fern, id)
    _ = ann.send(Server.trees.update(id, Edit.of(was, was)))
    expect status_of(ann, id) == :accepted

    now = each(felled(24.1, 16, 0.35), felled(24, 16, 0.351), Details {
      ..was,
      note: "By the stream",
    })

    _ = ann.send(Server.trees.update(id, Edit.of(was, now)))
    expect status_of(ann, id) == :waiting and ann.send(Server.trees.one(id)).details == now
  })
}

test "an edit can't move the felling to a day that hasn't come" {
  play(() => {
    (ann, was) = (joined("ann"), felled(24, 16, 0.35))
    change = Edit.of(was, Details { ..was, felled_on: day("2999-01-01") })
    expect ann.send(Server.trees.update(ann.send(Server.trees.add(was)), change)) fails e
      and e.message.contains("hasn't come yet")
  })
}

const too_early = "Enter a day in 1900 or later."

test "a tree can be felled on 1900-01-01, but no earlier" {
  play(() => {
    (ann, was) = (joined("ann"), Details { ..felled(24, 16, 0.35), felled_on: day("1900-01-01") })
    id = ann.send(Server.trees.add(was))
    for text in ["0000-01-01", "1026-03-01", "1899-12-31"] {
      early = Details { ..was, felled_on: day(text) }
      expect ann.send(Server.trees.add(early)) fails e and e.message == too_early
      expect ann.send(Server.trees.update(id, Edit.of(was, early))) fails e
        and e.message == too_early
    }

    expect ann.send(Server.tree_lists.mine()).map(row => row.details) == [was]
  })
}

test "a tree that was saved with an earlier day can be excluded, accepted and removed" {
  play_on_saved(old_data, () => {
    (ann, fern) = (signed_in("ann"), signed_in("fern"))
    for row in ann.send(Server.tree_lists.mine()) {
      expect row.status == :accepted and row.details.felled_on.year < 1900
      fern.send(Server.review.exclude(seen(fern, row.id), "Check the year."))
      expect status_of(ann, row.id) == :excluded
      accept(fern, row.id)
      expect status_of(ann, row.id) == :accepted
      ann.send(Server.trees.remove(seen(ann, row.id)))
    }

    expect ann.send(Server.tree_lists.mine()).is_empty()
  })
}

test "only its grower can edit or remove a tree" {
  play(() => {
    ann = joined("ann")
    id = enter(ann, 24, 16, 0.35)
    editing = Server.trees.update(id, Edit.of(felled(24, 16, 0.35), felled(24, 16, 0.9)))
    removing = Server.trees.remove(seen(ann, id))
    for other in [forester(), signed_in("admin")] {
      expect not other.send(Server.trees.one(id)).may_change
      expect other.send(editing) fails e and e.message.contains("Only the grower")
      expect other.send(removing) fails e and e.message.contains("Only the grower")
    }

    bo = joined("bo")
    expect bo.send(editing) fails e and e.kind is :not_found
    expect bo.send(removing) fails e and e.kind is :not_found
    ann.send(removing)
    expect ann.send(Server.tree_lists.mine()).is_empty()
  })
}

test "a tree that was edited, even back again, isn't accepted or removed from an old screen" {
  play(() => {
    (ann, fern) = (joined("ann"), forester())
    id = enter(ann, 24, 16, 0.35)
    as_it_was = seen(fern, id)
    remeasure(ann, id, 3.5)
    remeasure(ann, id, each(3.5, 0.35))
    expect fern.send(Server.review.accept(as_it_was)) fails e and e.code == "changed_elsewhere"
    expect ann.send(Server.trees.remove(as_it_was)) fails e and e.code == "changed_elsewhere"
  })
}

test "a tree that was accepted since its grower saw it isn't removed" {
  play(() => {
    (ann, fern) = (joined("ann"), forester())
    id = enter(ann, 24, 16, 0.35)
    as_it_waited = seen(ann, id)
    accept(fern, id)
    expect ann.send(Server.trees.remove(as_it_waited)) fails e and e.code == "changed_elsewhere"
    expect ann.send(Server.volumes.behind(felled(24, 16, 0.35).size())) == [0.35]
  })
}

// An id doesn't say what its sender saw. This finds each route, even one that's added later.
test "no route removes a tree by its id alone" {
  (role, is_accepted) = (each(Role.grower, Role.admin), each(false, true))
  play(() => {
    (ann, fern) = (invited("ann", role).0, forester())
    id = enter(ann, 24, 16, 0.35)
    if is_accepted { accept(fern, id) }
    for (method, path) in served_routes() {
      if method != "POST" or path == "/_calls/sign_out" { continue }
      post_with_id(ann, path, id)
      expect (path, ann.send(Server.tree_lists.mine()).size) == (path, 1)
    }
  })
}

// Gives the id for each argument that the server says is missing.
fn post_with_id(caller: TestClient, path: Str, id: Str) {
  var arguments = List<Text>()
  loop {
    reply = caller.post(path, "\{{arguments.join(",")}}")
    if not reply.contains(": is needed") { return }
    arguments.push("\"{reply.text_at("field")}\":\"{id}\"")
  }
}

// ## Through the page

test "a grower enters a day's trees, and finds them listed" with test_tabs {
  play(() => {
    ann = joined("ann")
    accept(forester(), enter(ann, 40, 22, 1.25))
    tab = ann.open_tab("/trees/new")
    expect tab.value("Felled on") == "2027-03-01"
    tab.type("Felled on", "2027-02-20")
    fill_in(tab, "24.5", "16", "0.35")
    tab.click("Send to the forester")
    expect tab.value("Height (m)") == "" and tab.value("Felled on") == "2027-02-20"
    fill_in(tab, "31", "18.2", "0.64")
    tab.type("Note (optional)", "North slope")
    tab.click("Send to the forester")

    tab.click("See my trees")
    expect tab.texts(css(".stats dd")) == ["2", "1", "0"]
    expect tab.texts(css("td")) == [
      "31.0 cm × 18.2 m", "0.640 m³", "Waiting", "Feb 20, 2027", "North slope",
      "24.5 cm × 16.0 m", "0.350 m³", "Waiting", "Feb 20, 2027", "",
      "40.0 cm × 22.0 m", "1.250 m³", "Accepted", "Feb 10, 2027", "",
    ]
  })
}

test "a grower's list starts with the newest, and sorts by number" with test_tabs {
  play(() => {
    ann = north_ridge().ann
    _ = [enter(ann, 100, 30, 10), enter(ann, 9, 8, 0.025), enter(ann, 48, 24, 2)]
    (tab, sizes) = (ann.open_tab("/trees"), css("td a"))
    expect tab.texts(sizes) == ["48.0 cm × 24.0 m", "9.0 cm × 8.0 m", "100.0 cm × 30.0 m"]
    tab.click("Volume")
    expect tab.texts(css("td:nth-child(2)")) == ["0.025 m³", "2.000 m³", "10.000 m³"]
    tab.click("Width × height")
    expect tab.texts(sizes) == ["9.0 cm × 8.0 m", "48.0 cm × 24.0 m", "100.0 cm × 30.0 m"]
    tab.click("Width × height")
    expect tab.texts(sizes) == ["100.0 cm × 30.0 m", "48.0 cm × 24.0 m", "9.0 cm × 8.0 m"]
  })
}

test "a mistake is explained, and what was typed stays" with test_tabs {
  play(() => {
    tab = joined("ann").open_tab("/trees/new")
    fill_in(tab, "245", "16", "0.35")
    tab.click("Send to the forester")
    expect tab.is_visible("Enter a width from 6 to 152 cm.") and tab.value("Height (m)") == "16"

    // A cylinder of this size holds 0.314 m³.
    fill_in(tab, "20", "10", "1.57")
    expect tab.has_text(css(".shape"), "is 500% of a solid cylinder")
    fill_in(tab, "20", "10", "0.157")
    expect tab.count(css(".shape")) == 0

    tab.type("Felled on", "2027-04-01")
    tab.click("Send to the forester")
    expect tab.has_text(css(".field-error"), "That day hasn't come yet.")
  })
}

fn errors_at_day(tab: BrowserTab) -> List<Text> {
  tab.texts(css("div:has(> label > [type=date]) > .field-error"))
}

test "a day before 1900 is refused at its field, and so is a blank" with test_tabs {
  play(() => {
    ann = joined("ann")
    tab = ann.open_tab("/trees/new")
    fill_in(tab, "24", "16", "0.35")
    tab.type("Felled on", "1026-03-01")
    tab.click("Send to the forester")
    expect errors_at_day(tab) == [too_early]
    tab.type("Felled on", "")
    tab.click("Send to the forester")
    expect errors_at_day(tab) == ["This is required."]
    expect ann.send(Server.tree_lists.mine()).is_empty()
  })
}

test "a tree that was saved with an earlier day opens, and an edit has to correct the day"
    with test_tabs {
  (title, cell, volume) = each(
    ("24.0 cm × 18.0 m", "24 cm × 18 m", "0.400 m³"),
    ("40.0 cm × 22.0 m", "40 cm × 22 m", "1.250 m³"),
  )
  play_on_saved(old_data, () => {
    (tab, status) = (open_tab("/trees"), css("main header .badge"))
    sign_in_by_form(tab, "ann", "a-password")
    tab.click(title)
    tab.click(cell)
    expect tab.texts(css(".answer strong")) == [volume]
    tab.back()
    tab.click("Edit")
    tab.click("Save")
    expect tab.texts(status) == ["Accepted"] and tab.count(css("form")) == 0

    tab.click("Edit")
    tab.type("Note (optional)", "By the stream")
    tab.click("Save")
    expect errors_at_day(tab) == [too_early]
    expect tab.texts(status) == ["Accepted"]

    tab.type("Felled on", "2026-03-01")
    tab.click("Save")
    expect tab.texts(status) == ["Waiting"] and tab.is_visible("Mar 1, 2026")
  })
}

test "a volume that's just odd warns the grower and the forester, but isn't refused"
    with test_tabs {
  // A cylinder of 20 cm by 10 m holds 0.3142 m³.
  (usual, odd, percent) = each(("0.079", "0.078", 25), ("0.251", "0.252", 80))
  play(() => {
    tab = joined("ann").open_tab("/trees/new")
    fill_in(tab, "20", "10", usual)
    expect tab.count(css(".shape")) == 0
    fill_in(tab, "20", "10", odd)
    expect tab.has_text(css(".shape"), "is {percent}% of a solid cylinder")
    tab.click("Send to the forester")
    expect forester().open_tab("/review").has_text(css(".shape"), "is {percent}% of")
  })
}

test "a grower enters 1,000 trees, and more as they're reviewed" with test_tabs {
  set_time_limit(5m)
  play(() => {
    (ann, fern) = (joined("ann"), forester())
    ids = List.filled_by(1000, _ => enter(ann, 24, 16, 0.35))
    tab = ann.open_tab("/trees/new")
    fill_in(tab, "31", "18", "0.64")
    tab.click("Send to the forester")
    expect tab.has_text(css("form"), "You can have 1,000 trees waiting at a time.")

    // What was typed is still there.
    accept(fern, ids[0])
    tab.click("Send to the forester")
    expect ann.send(Server.tree_lists.mine())[0].details.title() == "31.0 cm × 18.0 m"

    // A correction is never refused, though it makes one more wait.
    remeasure(ann, ids[0], 0.4)
    expect fern.send(Server.review.waiting_count()) == 1001
  })
}

test "a grower reads why a tree was excluded, corrects it, and later removes it" with test_tabs {
  play(() => {
    (ann, fern) = (joined("ann"), forester())
    fern.send(Server.review.exclude(seen(fern, enter(ann, 24, 16, 3.5)), "Check the point."))
    tab = ann.open_tab("/trees")
    tab.click("24.0 cm × 16.0 m")
    expect tab.is_visible("Excluded by fern on Mar 1, 2027. “Check the point.”")

    tab.click("Edit")
    tab.type("Measured volume (m³)", "0.35")
    tab.click("Save")
    expect tab.is_visible("Waiting") and tab.texts(css("main button")) == ["Edit", "Remove"]
    expect tab.texts(css(".facts dd"))
      == ["24.0 cm", "16.0 m", "0.350 m³", "was 3.500 m³", "Feb 10, 2027"]

    tab.click("Remove")
    tab.click("Remove it")
    expect tab.is_visible("You haven't entered a tree yet.")
  })
}

test "a link to someone else's tree shows a refusal, or the form to sign in" with test_tabs {
  play(() => {
    address = "/trees/{enter(joined("ann"), 24, 16, 0.35)}"
    (visitor, bo) = (open_tab(address), joined("bo").open_tab(address))
    expect visitor.has_text(css("main"), "Sign in")
    expect bo.has_text(css("main"), "That tree has been removed, or isn't one of yours.")
    expect bo.count(css("main")) == 1
  })
}
