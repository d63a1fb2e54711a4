// People judge a test by its author, so nobody is given a name that another person has.
import calls { Edit }
import test_tabs { open_tab }
import server/scenarios { TestClient, anonymous, checkpoint, consistently }
import ./account
import ./account { UserName, mailed_code, signed_in }
import ./main { play }
import ./people { invited }

with scenarios, test_tabs

const taken = "Someone else already has that name."

fn name_of(person: TestClient) -> UserName { person.send(Server.account.me()).name }

fn rename(person: TestClient, name: UserName) {
  _ = person.send(Server.account.rename(Edit.of(name_of(person), name)))
}

fn all_names() -> List<Text> {
  signed_in("lead").send(Server.people.list()).map(it => it.name).sorted()
}

// Returns an engineer who signs in as ann@example.com.
fn ann_lee() -> TestClient {
  ann = invited("ann", :engineer).0
  rename(ann, "Ann Lee")
  ann
}

test "nobody renames themselves as a colleague, though they can respell their own name" {
  play(() => {
    (ann, (bo, _)) = (ann_lee(), invited("bo", :engineer))
    rename(bo, "Bo")
    tab = bo.open_tab("/account")
    tab.type("Name", "ann  LEE")
    tab.click("Change name")
    expect tab.is_visible(taken) and name_of(bo) == "Bo"

    rename(ann, "ANN LEE")
    expect all_names() == ["ANN LEE", "Bo", "Lead engineer"]
  })
}

test "an invitation under a colleague's name is refused and not mailed, but one can be repeated" {
  play(() => {
    _ = ann_lee()
    (office, since) = (signed_in("lead").open_tab("/people"), checkpoint())
    for (name, email) in [("Cy", "cy"), ("Cy", "cy"), ("Ann Lee", "new")] {
      office.type("Their name", name)
      office.type("Their email", "{email}@example.com")
      office.click("Invite")
      expect office.is_visible(taken) == (name == "Ann Lee")
      scenarios.wait(20s)
    }

    expect since.outgoing_calls("MAIL cy@example.com").size == 2
    expect consistently(1m, () => since.outgoing_calls("MAIL").size == 2)
    expect all_names() == ["Ann Lee", "Cy", "Lead engineer"]
  })
}

test "someone who joins hears that a name is taken once they give the code, and chooses another" {
  play(() => {
    _ = ann_lee()
    (tab, since) = (open_tab("/"), checkpoint())
    tab.click("Create an account")
    tab.type("Email", "new@example.com")
    tab.type("Name", "Ann Lee")
    tab.type("Password", "a-password")
    tab.click("Join")
    expect tab.is_visible("We've emailed you a code.") and not tab.is_visible(taken)

    code = mailed_code("new", since)
    tab.type("Code", "aaaa-bbbb-cccc")
    tab.click("Join")
    expect tab.screen().contains("That code is wrong") and not tab.is_visible(taken)

    tab.type("Code", code)
    tab.click("Join")
    expect tab.is_visible(taken) and all_names() == ["Ann Lee", "Lead engineer"]

    tab.type("Name", "Ann Lee B")
    tab.click("Join")
    expect tab.is_visible("Sign out") and name_of(signed_in("new")) == "Ann Lee B"
  })
}

test "a lead who is added at startup gets the first free name" {
  play(() => {
    for name in ["second", "third"] { scenarios.start(["ADMIN_EMAIL={name}@example.com"]) }
    expect name_of(signed_in("second")) == "Lead engineer 2"
    expect name_of(signed_in("third")) == "Lead engineer 3"

    rename(signed_in("second"), "Ines")
    rename(signed_in("lead"), "LEAD  ENGINEER")
    for _ in 0..2 { scenarios.start(["ADMIN_EMAIL=fourth@example.com"]) }
    expect name_of(signed_in("fourth")) == "Lead engineer 2"
  })
}
