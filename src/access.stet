// Who may do what. Everyone who is signed in may read the whole chart, so these are all about
// changes. The queries ask the same questions, so the page offers only what the server would allow.
import calls
import server/backend { User }
import ./roles { Role }

pub fn is_engineer(user: User) -> Bool { user.role >= Role.engineer.rank() }
pub fn is_lead(user: User) -> Bool { user.role >= Role.lead.rank() }

pub fn check_may_add_to_catalog(user: User) {
  if not is_engineer(user) {
    fail calls.forbidden("Only an engineer can add to the catalog.")
  }
}

pub fn check_may_correct_catalog(user: User) {
  if not is_lead(user) {
    fail calls.forbidden("Only a lead engineer can correct the catalog.")
  }
}
