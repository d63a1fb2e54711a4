// Who may do what. Everyone who is signed in may read the whole chart, so these are all about
// changes. The queries ask the same questions, so the page offers only what the server would allow.
import server/backend { User }
import ./roles { Role }

pub fn is_engineer(user: User) -> Bool { user.role >= Role.engineer.rank() }
pub fn is_lead(user: User) -> Bool { user.role >= Role.lead.rank() }
