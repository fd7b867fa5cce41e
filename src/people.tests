import calls { Edit }
import test_tabs { css, open_tab }
import server/scenarios { TestClient, anonymous, becomes_true, checkpoint }
import ./account { joined, mailed_code, signed_in }
import ./budgets
import ./main { play }
import ./people
import ./reset
import ./roles { Role }

// Returns someone whom the admin has invited, and their account's id.
pub fn invited(name: Str, role: Role = :member) -> (TestClient, Text) {
  (admin, since) = (signed_in("admin"), checkpoint())
  admin.send(Server.people.invite(name, "{name}@example.com", role))
  anonymous().send(Server.reset.set_password(mailed_code(name, since), "a-password"))
  (signed_in(name), id_of(admin, name))
}

fn id_of(staff: TestClient, name: Str) -> Text {
  everyone = staff.send(Server.people.list())
  copy (everyone.first_where(it => it.email == "{name}@example.com") else panic("not listed")).id
}

test "an admin invites someone as a treasurer, demotes them, and disables them"
    with scenarios, test_tabs {
  play(() => {
    (office, since) = (signed_in("admin").open_tab("/account"), checkpoint())
    office.click("People")
    office.click("Invite someone")
    office.type("Their name", "ann")
    office.type("Their email", "ann@example.com")
    office.type("Their role", "treasurer")
    office.click("Invite")
    anonymous().send(Server.reset.set_password(mailed_code("ann", since), "a-password"))

    ann = signed_in("ann")
    expect ann.send(Server.people.list()).size == 2
    office.click("Change ann@example.com")
    office.click("Make member")
    expect ann.send(Server.people.list()) fails e and e.kind is :forbidden
    office.click("Change ann@example.com")
    office.click("Disable")
    expect ann.send(Server.people.list()) fails e and e.kind is :signed_out
  })
}

test "a treasurer can't give a role, or change their equals or an admin" with scenarios {
  play(() => {
    ((ann, _), _) = (invited("ann", :treasurer), invited("bo", :treasurer))
    inviting = Server.people.invite("cy", "cy@example.com", :treasurer)
    expect ann.send(inviting) fails e and e.kind is :forbidden
    for person in ann.send(Server.people.list()) {
      expect ann.send(Server.people.set_disabled(person.id, true)) fails e and e.kind is :forbidden
    }
  })
}

test "an admin can disable another, even the first, but not themselves" with scenarios {
  play(() => {
    ((ann, ann_id), first) = (invited("ann", :admin), signed_in("admin"))
    ann.send(Server.people.set_disabled(id_of(ann, "admin"), true))
    expect first.send(Server.people.list()) fails e and e.kind is :signed_out
    expect ann.send(Server.people.set_disabled(ann_id, true)) fails e and e.kind is :forbidden
  })
}

test "someone who joins sees no budget until a treasurer admits them" with scenarios, test_tabs {
  play(() => {
    (treasurer, ann) = (invited("tess", :treasurer).0, joined("ann"))
    tab = ann.open_tab("/")
    expect tab.is_visible("You're nearly in")
    expect ann.send(Server.budgets.list()) fails e and e.kind is :forbidden
    expect ann.send(Server.people.admit(id_of(treasurer, "ann"))) fails e and e.kind is :forbidden
    expect ann.send(Server.account.rename(Edit.of("ann", "Pastor"))) fails e
      and e.kind is :forbidden

    office = treasurer.open_tab("/people")
    expect office.is_visible("1 waiting") and office.is_visible("2 members can vote.")
    office.click("Admit ann@example.com")
    expect office.is_visible("3 members can vote.") and not office.is_visible("1 waiting")
    expect becomes_true(15s, () => tab.texts(css("h1")) == ["Budgets"])
  })
}

test "a late press of Admit doesn't demote someone" with scenarios {
  play(() => {
    ((tess, tess_id), admin) = (invited("tess", :treasurer), signed_in("admin"))
    admin.send(Server.people.admit(tess_id))
    expect tess.send(Server.account.is_staff())
  })
}

test "a member changes their name" with scenarios, test_tabs {
  play(() => {
    ann = invited("ann").0
    tab = ann.open_tab("/account")
    tab.type("Your name", "Ann Okafor")
    tab.click("Change name")
    expect ann.send(Server.account.my_name()) == "Ann Okafor"
  })
}
