import calls { Edit }
import test_tabs { css }
import server/scenarios { TestClient }
import ./account { UserName }
import ./congregation { parish_of }
import ./main { play }

with scenarios

fn rename(member: TestClient, name: UserName) {
  present = UserName.of(member.send(Server.account.my_name())) else panic("a member has a name")
  _ = member.send(Server.account.rename(Edit.of(present, name)))
}

test "Ann can't take Bob's name" with test_tabs {
  play(() => {
    ann = parish_of(10).church.ann
    tab = ann.open_tab("/account")
    tab.type("Your name", " bob ")
    tab.click("Change name")
    expect ann.send(Server.account.my_name()) == "Ann"
    expect tab.is_visible("Another member has that name.")
    rename(ann, "Ann Lee")
  })
}
