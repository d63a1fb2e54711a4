// People judge a test by its author, so nobody is given a name that another person has.
import calls { Edit }
import tasks
import test_tabs { open_tab }
import server/scenarios { TestClient, anonymous, checkpoint, consistently }
import ./account
import ./account { UserName, mailed_code, signed_in }
import ./helpers/renaming { name_of, rename, taken }
import ./main { play }
import ./people { id_of, invited }
import ./reset

with scenarios, test_tabs

fn all_names() -> List<Text> {
  signed_in("lead").send(Server.people.list()).map(it => it.name).sorted()
}

// Returns an engineer who signs in as ann@example.com.
fn ann_lee() -> TestClient {
  ann = invited("ann", :engineer).0
  rename(ann, "Ann Lee")
  ann
}

test "nobody renames themselves as a colleague, though they can respell their own name" {
  play(() => {
    (ann, (bo, _)) = (ann_lee(), invited("bo", :engineer))
    rename(bo, "Bo")
    tab = bo.open_tab("/account")
    tab.type("Name", "ann  LEE")
    tab.click("Change name")
    expect tab.is_visible(taken) and name_of(bo) == "Bo"

    rename(ann, "ANN LEE")
    expect all_names() == ["ANN LEE", "Bo", "Lead engineer"]
  })
}

test "an invitation under a colleague's name is refused and not mailed, but one can be repeated" {
  play(() => {
    _ = ann_lee()
    (office, since) = (signed_in("lead").open_tab("/people"), checkpoint())
    for (name, email) in [("Cy", "cy"), ("Cy", "cy"), ("Ann Lee", "new")] {
      office.type("Their name", name)
      office.type("Their email", "{email}@example.com")
      office.click("Invite")
      expect office.is_visible(taken) == (name == "Ann Lee")
      scenarios.wait(20s)
    }

    expect since.outgoing_calls("MAIL cy@example.com").size == 2
    expect consistently(1m, () => since.outgoing_calls("MAIL").size == 2)
    expect all_names() == ["Ann Lee", "Cy", "Lead engineer"]
  })
}

test "someone who joins hears that a name is taken once they give the code, and chooses another" {
  play(() => {
    _ = ann_lee()
    (tab, since) = (open_tab("/"), checkpoint())
    tab.click("Create an account")
    tab.type("Email", "new@example.com")
    tab.type("Name", "Ann Lee")
    tab.type("Password", "a-password")
    tab.click("Join")
    expect tab.is_visible("We've emailed you a code.") and not tab.is_visible(taken)

    code = mailed_code("new", since)
    tab.type("Code", "aaaa-bbbb-cccc")
    tab.click("Join")
    expect tab.screen().contains("That code is wrong") and not tab.is_visible(taken)

    tab.type("Code", code)
    tab.click("Join")
    expect tab.is_visible(taken) and all_names() == ["Ann Lee", "Lead engineer"]

    tab.type("Name", "Ann Lee B")
    tab.click("Join")
    expect tab.is_visible("Sign out") and name_of(signed_in("new")) == "Ann Lee B"
  })
}

test "a curly apostrophe doesn't make a second Pat O'Brien, though Pat can use one" {
  play(() => {
    ((pat, _), (bo, _), lead, since) =
      (invited("pat"), invited("bo"), signed_in("lead"), checkpoint())
    rename(pat, "Pat O'Brien")
    curly: UserName = "Pat O’Brien"
    expect rename(bo, curly) fails e and e.message == taken
    expect lead.send(Server.people.invite(:crew, curly, "cy@example.com")) fails e
      and e.message == taken

    _ = anonymous().post_call(Server.account.join(curly, "new@example.com", "a-password", none))
    joining = Server.account.join(curly, "new@example.com", "a-password", mailed_code("new", since))
    expect anonymous().send(joining) fails e and e.message == taken

    rename(pat, curly)
    expect all_names() == ["Lead engineer", curly, "bo"]
  })
}

test "invited and disabled people keep their names, and a withdrawn invitation frees its own" {
  play(() => {
    ((_, ann_id), (bo, _), lead) = (invited("ann"), invited("bo"), signed_in("lead"))
    lead.send(Server.people.set_disabled(ann_id, true))
    lead.send(Server.people.invite(:crew, "Cy", "cy@example.com"))
    expect rename(bo, "Ann") fails e and e.message == taken
    expect rename(bo, "Cy") fails e and e.message == taken

    lead.send(Server.people.withdraw(id_of(lead, "cy")))
    rename(bo, "Cy")
    expect all_names() == ["Cy", "Lead engineer", "ann"]
  })
}

test "a second invitation that's refused leaves the first one's name, role and link" {
  play(() => {
    (_, lead, since) = (ann_lee(), signed_in("lead"), checkpoint())
    lead.send(Server.people.invite(:crew, "Cy", "cy@example.com"))
    code = mailed_code("cy", since)
    again = Server.people.invite(:lead, "Ann Lee", "cy@example.com")
    expect lead.send(again) fails e and e.message == taken

    anonymous().send(Server.reset.set_password(code, "a-password"))
    me = signed_in("cy").send(Server.account.me())
    expect me.name == "Cy" and me.role == :crew
  })
}

test "of several who ask for one name at once, in any way, just one gets it" {
  play(() => {
    ((ann, _), (bo, _), lead, since) =
      (invited("ann"), invited("bo"), signed_in("lead"), checkpoint())
    joining = Server.account.join("dee", "new@example.com", "a-password", none)
    _ = anonymous().post_call(joining)
    code = mailed_code("new", since)
    simulate(only: [], () => {
      replies = tasks.map_index(4, i => match i {
        0 => ann.post_call(Server.account.rename(Edit.of("ann", "Dee")))
        1 => bo.post_call(Server.account.rename(Edit.of("bo", "DEE")))
        2 => lead.post_call(Server.people.invite(:crew, "Dee ", "dee@example.com"))
        else =>
          anonymous().post_call(Server.account.join("dee", "new@example.com", "a-password", code))
      })

      expect replies.count(it => it.status() == 200) == 1
      expect replies.count(it => it.contains(taken)) == 3
      expect all_names().count(it => it.trim().lower_ascii() == "dee") == 1
    })
  })
}

test "a lead who is added at startup gets the first free name" {
  play(() => {
    for name in ["second", "third"] { scenarios.start(["ADMIN_EMAIL={name}@example.com"]) }
    expect name_of(signed_in("second")) == "Lead engineer 2"
    expect name_of(signed_in("third")) == "Lead engineer 3"

    rename(signed_in("second"), "Ines")
    rename(signed_in("lead"), "LEAD  ENGINEER")
    for _ in 0..2 { scenarios.start(["ADMIN_EMAIL=fourth@example.com"]) }
    expect name_of(signed_in("fourth")) == "Lead engineer 2"
  })
}
