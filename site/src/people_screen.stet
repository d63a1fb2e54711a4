// A lead engineer's list of accounts. For anyone else the query is refused, and they get the error
// page.
import avatar { Avatar }
import icons { Icon }
import widgets/menus
import widgets/toasts
import ../../src/people { Person }
import ../../src/roles { Role }
import ./layout { Field, Shell }

pub table role_title(role: Role) -> Str {
  :crew     => "Crew"
  :engineer => "Mud engineer"
  :lead     => "Lead engineer"
}

pub table role_summary(role: Role) -> Str {
  :crew     => "Sees the whole chart, and checks and saves mixes."
  :engineer => "Records bench tests, retires their own, and adds to the catalog."
  :lead     => "Retires anyone's test, corrects the catalog, and can change anyone else's role."
}

view PeopleScreen() at "/people" in Shell {
  live everyone = await Server.people.list()

  <title>"People"</title>
  <hgroup>
    <h1>"People"</h1>
    <p>"Everyone joins as crew. Make someone a mud engineer to let them record tests."</p>
  </hgroup>
  <div class="columns">
    <ul class="list wide">
      for person in @everyone { <PersonRow person={person}/> }
    </ul>
    <InvitationForm/>
  </div>
}

view InvitationForm() {
  var chosen = Role.crew

  <form
    class="card"
    on.submit={
      await Server.people.invite(@chosen, form)
      form.reset()
      toasts.show("The invitation is on its way.", kind: :success)
    }
  >
    <h2>"Invite someone"</h2>
    <Field label="Their name" name="name" required autocomplete="off"/>
    <Field label="Their email" name="email" type="email" required autocomplete="off"/>
    <label>
      "Their role"
      <select value={edit @chosen}>
        for role in Role.all { <option value={role}>{role_title(role)}</option> }
      </select>
    </label>
    <p class="muted">{role_summary(@chosen)}</p>
    <button class="primary">"Invite"</button>
  </form>
}

view PersonRow(person: Person) {
  <li tabindex="-1">
    <Avatar name={person.name}/>
    <div>{person.name}<small>{person.email}</small></div>
    if person.is_invited { <span class="badge">"Invited"</span> }
    if person.is_disabled { <span class="badge danger">"Disabled"</span> }
    <span class="badge" class.primary={person.role != :crew}>{role_title(person.role)}</span>
    <PersonMenu person={person}/>
  </li>
}

view PersonMenu(person: Person) {
  <menus.Menu
    class="ghost icon"
    aria-label="Change {person.email}"
    disabled={not person.may_change}
  >
    view label() { <Icon name={icons.ellipsis}/> }
    for role in Role.all if role != person.role {
      <menus.MenuItem on.click={await Server.people.set_role(person.id, role)}>
        "Make {role_title(role).lower_ascii()}"
      </menus.MenuItem>
    }
    <menus.MenuItem on.click={await Server.people.set_disabled(person.id, not person.is_disabled)}>
      if person.is_disabled { "Enable" } else { "Disable" }
    </menus.MenuItem>
    if person.is_invited {
      <menus.MenuItem on.click={await Server.people.withdraw(person.id)}>
        "Withdraw invitation"
      </menus.MenuItem>
    }
  </menus.Menu>
}
