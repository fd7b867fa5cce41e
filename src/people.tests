import calls { Edit }
import tasks
import test_tabs { css }
import server/scenarios { Checkpoint, TestClient, anonymous, becomes_true, checkpoint }
import ./account { join_by_form, joined, signed_in }
import ./budgets
import ./congregation { parish_of }
import ./mailbox { mailed_code }
import ./main { play }
import ./people
import ./reset
import ./roles { Role }

// Returns someone whom the admin has invited, and their account's id.
pub fn invited(name: Str, role: Role = :member) -> (TestClient, Text) {
  (admin, since) = (signed_in("admin"), checkpoint())
  admin.send(Server.people.invite(name, "{name.lower_ascii()}@example.com", role))
  (accepted(name, since), id_of(admin, name))
}

// Follows the link in their invitation, and signs them in.
pub fn accepted(name: Str, since: Checkpoint) -> TestClient {
  anonymous().send(Server.reset.set_password(mailed_code(since, name), "a-password"))
  signed_in(name)
}

// For a test that has no server. Returns their id.
pub fn add_person(edit tx: Tx, name: Str, role: Role, is_disabled: Bool = false) -> Text {
  id = members.add_account(edit tx, "{name}@example.com", members.no_password(), database).id
  members.set_role(edit tx, id, role.rank(), members.allowed_by_app(), database)
  if is_disabled {
    members.disable(edit tx, id, members.allowed_by_app(), database)
  }

  id
}

pub fn id_of(staff: TestClient, name: Str) -> Text {
  (everyone, email) = (staff.send(Server.people.list()), "{name}@example.com")
  copy (everyone.first_where(it => it.email.equals_no_case_ascii(email))
    else panic("not listed")).id
}

test "an admin invites someone as a treasurer, demotes them, and disables them"
    with scenarios, test_tabs {
  play(() => {
    (office, since) = (signed_in("admin").open_tab("/account"), checkpoint())
    office.click("People")
    office.click("Invite someone")
    office.type("Their name", "ann")
    office.type("Their email", "ann@example.com")
    office.type("Their role", "treasurer")
    office.click("Invite")
    anonymous().send(Server.reset.set_password(mailed_code(since, "ann"), "a-password"))

    ann = signed_in("ann")
    expect ann.send(Server.people.list()).size == 2
    office.click("Change ann@example.com")
    office.click("Make member")
    expect ann.send(Server.people.list()) fails e and e.kind is :forbidden
    office.click("Change ann@example.com")
    office.click("Disable")
    expect ann.send(Server.people.list()) fails e and e.kind is :signed_out
  })
}

test "a treasurer can't give a role, or change their equals or an admin" with scenarios {
  play(() => {
    ((ann, _), _) = (invited("ann", :treasurer), invited("bo", :treasurer))
    inviting = Server.people.invite("cy", "cy@example.com", :treasurer)
    expect ann.send(inviting) fails e and e.kind is :forbidden
    for person in ann.send(Server.people.list()) {
      expect ann.send(Server.people.set_disabled(person.id, true)) fails e and e.kind is :forbidden
    }
  })
}

test "an admin can disable another, even the first, but not themselves" with scenarios {
  play(() => {
    ((ann, ann_id), first) = (invited("ann", :admin), signed_in("admin"))
    ann.send(Server.people.set_disabled(id_of(ann, "admin"), true))
    expect first.send(Server.people.list()) fails e and e.kind is :signed_out
    expect ann.send(Server.people.set_disabled(ann_id, true)) fails e and e.kind is :forbidden
  })
}

test "someone who joins sees no budget until a treasurer admits them" with scenarios, test_tabs {
  play(() => {
    (treasurer, ann) = (invited("tess", :treasurer).0, joined("ann"))
    tab = ann.open_tab("/")
    expect tab.is_visible("You're nearly in")
    expect ann.send(Server.budgets.list()) fails e and e.kind is :forbidden
    expect ann.send(Server.people.admit(id_of(treasurer, "ann"))) fails e and e.kind is :forbidden
    expect ann.send(Server.account.rename(Edit.of("ann", "Pastor"))) fails e
      and e.kind is :forbidden

    office = treasurer.open_tab("/people")
    expect office.is_visible("1 waiting") and office.is_visible("2 members can vote.")
    office.click("Admit ann@example.com")
    expect office.is_visible("3 members can vote.") and not office.is_visible("1 waiting")
    expect becomes_true(15s, () => tab.texts(css("h1")) == ["Budgets"])
  })
}

test "someone who is turned away is listed as disabled, and waits again once enabled"
    with scenarios, test_tabs {
  play(() => {
    tess = parish_of(10).church.tess
    join_by_form(anonymous().open_tab("/"), "eve")
    office = tess.open_tab("/people")
    expect office.is_visible("1 waiting") and office.is_visible("10 members can vote.")
    office.click("Turn away eve@example.com")
    expect not office.is_visible("1 waiting") and not office.is_visible("Admit eve@example.com")
    expect office.texts(css("tr:has(.badge.danger) .badge")) == ["waiting", "disabled"]
    expect office.is_visible("10 members can vote.")

    office.click("Change eve@example.com")
    office.click("Enable")
    expect office.is_visible("1 waiting") and office.is_visible("Admit eve@example.com")
    expect not office.is_visible("Change eve@example.com")
    expect office.is_visible("10 members can vote.")
  })
}

test "a late press of Admit doesn't demote someone" with scenarios {
  play(() => {
    ((tess, tess_id), admin) = (invited("tess", :treasurer), signed_in("admin"))
    admin.send(Server.people.admit(tess_id))
    expect tess.send(Server.account.is_staff())
  })
}

test "a treasurer withdraws an invitation, which ends its link and frees its address"
    with scenarios, test_tabs {
  play(() => {
    (tess, since) = (invited("tess", :treasurer).0, checkpoint())
    tess.send(Server.people.invite("Ann", "ann@example.com", :member))
    code = mailed_code(since, "ann")
    office = tess.open_tab("/people")
    expect office.is_visible("3 members can vote.")
    office.click("Change ann@example.com")
    office.click("Withdraw invitation")
    expect office.is_visible("2 members can vote.")
    expect tess.send(Server.people.list()).map(person => person.name).sorted() == ["Admin", "tess"]
    expect anonymous().send(Server.reset.set_password(code, "a-password")) fails _

    // The vote that came with the invitation has gone with it.
    expect joined("ann").send(Server.budgets.list()) fails e and e.code == "waiting"
  })
}

test "only someone who outranks an invitation withdraws it, and only until it's accepted"
    with scenarios {
  play(() => {
    (admin, tess, (ann, ann_id)) =
      (signed_in("admin"), invited("tess", :treasurer).0, invited("ann"))
    admin.send(Server.people.invite("Bo", "bo@example.com", :treasurer))
    withdrawing = Server.people.withdraw(id_of(admin, "bo"))
    for other in [ann, tess] {
      expect other.send(withdrawing) fails e and e.kind is :forbidden
    }

    admin.send(withdrawing)

    expect tess.send(Server.people.withdraw(ann_id)) fails e and e.code == "in_use"
    expect ann.send(Server.account.my_name()) == "ann"
  })
}

test "an invitation that's accepted and withdrawn at once is one or the other" with scenarios {
  play(() => {
    (admin, since) = (signed_in("admin"), checkpoint())
    admin.send(Server.people.invite("Ann", "ann@example.com", :member))
    accepting = Server.reset.set_password(mailed_code(since, "ann"), "a-password")
    withdrawing = Server.people.withdraw(id_of(admin, "ann"))
    simulate(only: [], () => {
      replies = tasks.map_index(2, i => {
        if i == 0 { anonymous().post_call(accepting) } else { admin.post_call(withdrawing) }
      })

      expect replies.count(reply => reply.status() == 200) == 1
      is_listed = admin.send(Server.people.list()).any(person => person.name == "Ann")
      expect is_listed == (replies[0].status() == 200)
    })
  })
}

test "a member changes their name" with scenarios, test_tabs {
  play(() => {
    ann = invited("ann").0
    tab = ann.open_tab("/account")
    tab.type("Your name", "Ann Okafor")
    tab.click("Change name")
    expect ann.send(Server.account.my_name()) == "Ann Okafor"
  })
}
