// Joining, signing in, and a user's own account.
import calls { Edit }
import error
import server/backend { Password, Session, User }
import ../share/joining { anyone_may_join }
import ../share/name_matching
import ./access
import ./account_mail
import ./roles { Role }
import ./state { database, State }

pub type UserName = state.UserName

pub fn name_of(db: State, user_id: Str) -> Text { db.names.get(user_id) else "" }

fn own_name(db: State, user: User) -> UserName {
  db.names.get(user.id) else panic("an account is saved with its name")
}

pub fn is_taken(db: State, name: Str) -> Bool {
  db.names.count_by(it => it.name, name_matching.key(name)) > 0
}

// People judge a test by its author, so nobody may pass as someone else. Anyone can keep or respell
// the name that they have, even if an earlier release let someone share it.
pub fn set_name(edit db: State, user_id: Str, name: UserName) {
  claim if fails {
    any id: Text {
      id != user_id
        and (old db).names.row(id) is some(other)
        and name_matching.key(other) == name_matching.key(name)
    }
  } else {
    db.names.row(user_id) == name
  }

  claim db.names.differs_only_at((old db).names, user_id)

  is_own = db.names.get(user_id) is some(own) and not name_matching.differ(own, name)
  if not is_own and is_taken(db, name) {
    fail error.bad_request("Someone else already has that name.")
  }

  db.names.put(user_id, name)
}

pub data Me { name: UserName, role: Role, is_engineer: Bool, is_lead: Bool }

export query me(user: User, db: State) -> Me {
  Me {
    name: own_name(db, user),
    role: roles.with_rank(user.role),
    is_engineer: access.is_engineer(user),
    is_lead: access.is_lead(user),
  }
}

export mutation rename(user: User, edit db: State, change: Edit<UserName>) -> UserName {
  name = change.over(own_name(db, user))
  set_name(edit db, user.id, name)
  name
}

// The page calls this twice: the first call mails a code, and the second brings it. Without that, a
// stranger could take someone's address, and be given their records by staff who go by it. The
// function that's passed last runs in the transaction that adds the user. It can refuse them or
// save rows.
export mutation join(
  edit session: Session,
  name: UserName,
  email: Text,
  password: Password,
  code: Text?,
) by anyone {
  safe to repeat

  if not anyone_may_join { fail calls.forbidden("You need an invitation to join.") }
  account_mail.check_can_send()
  backend.sign_up_with_code(edit session, email, password, code, database, (draft, user) => {
    // Only now that they've given the code do they learn whether the name is taken.
    set_name(edit draft.state, user.id, name)
  })
}

export mutation sign_in(edit session: Session, email: Text, password: Password) by anyone {
  safe to repeat

  backend.sign_in(edit session, email, password, database)
}

export mutation change_password(
  edit session: Session,
  user: User,
  old_password: Password,
  new_password: Password,
) {
  backend.change_password(edit session, user, old_password, new_password, database, (_, _) => {})
}
