// Inviting and disabling people, and giving out roles.
import test_tabs { css, open_tab }
import server/scenarios { anonymous, checkpoint }
import ../share/sizes { TreeSize }
import ./helpers {
  Ridge, accept, enter, forester, id_of, invited, mailed_code, north_ridge, play, set_price,
  sign_in_by_form, signed_in,
}
import ./people
import ./reset
import ./volumes

test "an admin invites someone as a forester, demotes them, and disables them"
    with scenarios, test_tabs {
  play(() => {
    (office, since) = (signed_in("admin").open_tab("/account"), checkpoint())
    office.click("Account: Admin")
    office.click("People")
    office.type("Their name", "ann")
    office.type("Their email", "ann@example.com")
    office.type("Their role", "forester")
    office.click("Invite")
    anonymous().send(Server.reset.set_password(mailed_code("ann", since), "a-password"))

    ann = signed_in("ann")
    expect ann.send(Server.people.list()).size == 2
    office.click("Make ann@example.com grower")
    expect ann.send(Server.people.list()) fails e and e.kind is :forbidden
    office.click("Disable ann@example.com")
    expect ann.send(Server.people.list()) fails e and e.kind is :signed_out
  })
}

test "a forester invites and disables a grower, whose trees stay in the table" with scenarios {
  play(() => {
    (fern, since) = (forester(), checkpoint())
    fern.send(Server.people.invite("ann", "ann@example.com", :grower))
    anonymous().send(Server.reset.set_password(mailed_code("ann", since), "a-password"))
    ann = signed_in("ann")
    accept(fern, enter(ann, 24, 16, 0.35))

    fern.send(Server.people.set_disabled(id_of(fern, "ann"), true))
    expect ann.send(Server.volumes.current()) fails e and e.kind is :signed_out
    expect fern.send(Server.volumes.behind(TreeSize { width: 24, height: 16 })) == [0.35]
  })
}

test "a forester deletes an invitation, and its link stops working" with scenarios, test_tabs {
  play(() => {
    (office, since) = (forester().open_tab("/people"), checkpoint())
    office.type("Their name", "Bo")
    office.type("Their email", "bo@example.com")
    office.click("Invite")
    code = mailed_code("bo", since)
    office.click("Delete bo@example.com")
    expect not office.has_text(css(".list"), "bo@example.com")

    tab = open_tab("/reset#{code}", browser: "phone")
    tab.type("Password", "a-password")
    tab.click("Set password")
    expect tab.has_text(css("main"), "This link has been used or has expired.")
  })
}

test "a member who's enabled again has their password, lots and price" with scenarios, test_tabs {
  play(() => {
    Ridge { ann, fern, .. } = north_ridge()
    set_price(ann, 85.5)
    (office, tab) = (fern.open_tab("/people"), open_tab("/lots", browser: "phone"))
    office.click("Disable ann@example.com")
    sign_in_by_form(tab, "ann", "a-password")
    expect tab.is_visible("That account has been disabled.")

    office.click("Enable ann@example.com")
    sign_in_by_form(tab, "ann", "a-password")
    expect tab.texts(css(".row-link, .total strong, .total .value"))
      == ["North ridge", "6.660 m³", "Value 569.43 at 85.50 per m³"]
  })
}

test "only an admin makes a grower a forester" with scenarios {
  play(() => {
    ((ann, ann_id), fern) = (invited("ann"), forester())
    promoting = Server.people.set_role(ann_id, :forester)
    for caller in [copy ann, fern] {
      expect caller.send(promoting) fails e and e.kind is :forbidden
    }

    signed_in("admin").send(promoting)
    expect ann.send(Server.people.list()).size == 3
  })
}

test "a forester can't give a role, or change their equals or an admin" with scenarios {
  play(() => {
    ((ann, _), _) = (invited("ann", :forester), invited("bo", :forester))
    inviting = Server.people.invite("cy", "cy@example.com", :forester)
    expect ann.send(inviting) fails e and e.kind is :forbidden
    for person in ann.send(Server.people.list()) {
      expect ann.send(Server.people.set_disabled(person.id, true)) fails e and e.kind is :forbidden
    }
  })
}

test "an admin can disable another, even the first, but not themselves" with scenarios {
  play(() => {
    ((ann, ann_id), first) = (invited("ann", :admin), signed_in("admin"))
    ann.send(Server.people.set_disabled(id_of(ann, "admin"), true))
    expect first.send(Server.people.list()) fails e and e.kind is :signed_out
    expect ann.send(Server.people.set_disabled(ann_id, true)) fails e and e.kind is :forbidden
  })
}
