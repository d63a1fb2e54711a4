// Who may do what. Everyone who is signed in may read the whole chart, so these are all about
// changes. The queries ask the same questions, so the page offers only what the server would allow.
import calls
import server/backend { User }
import ./roles { Role }
import ./state { BenchTest, SavedMix, Taking }

pub fn is_engineer(user: User) -> Bool { user.role >= Role.engineer.rank() }
pub fn is_lead(user: User) -> Bool { user.role >= Role.lead.rank() }

pub fn check_may_add_to_catalog(user: User) {
  if not is_engineer(user) {
    fail calls.forbidden("Only an engineer can add to the catalog.")
  }
}

pub fn check_may_correct_catalog(user: User) {
  if not is_lead(user) {
    fail calls.forbidden("Only a lead engineer can correct the catalog.")
  }
}

pub fn check_may_record(user: User) {
  if not is_engineer(user) { fail calls.forbidden("Only an engineer can record a test.") }
}

pub fn may_retire(user: User, saved: BenchTest) -> Bool {
  saved.author_id == user.id or is_lead(user)
}

pub fn check_may_retire(user: User, saved: BenchTest) {
  if not may_retire(user, saved) {
    fail calls.forbidden("Only its author or a lead engineer can retire a test.")
  }
}

pub fn may_change_mix(user: User, saved: SavedMix) -> Bool { saved.owner_id == user.id }

pub fn may_delete_mix(user: User, saved: SavedMix) -> Bool {
  saved.owner_id == user.id or is_lead(user)
}

pub fn check_may_change_mix(user: User, saved: SavedMix) {
  if not may_change_mix(user, saved) { fail calls.forbidden("Only its owner can change a mix.") }
}

pub fn check_may_delete_mix(user: User, saved: SavedMix) {
  if not may_delete_mix(user, saved) {
    fail calls.forbidden("Only its owner or a lead engineer can delete a mix.")
  }
}

pub fn check_may_take_jars(user: User) {
  if not is_engineer(user) { fail calls.forbidden("Only an engineer can take a jar.") }
}

pub fn is_taker(user: User, saved: Taking) -> Bool { saved.taker_id == user.id }
pub fn may_release(user: User, saved: Taking) -> Bool { is_taker(user, saved) or is_lead(user) }

pub fn check_may_release(user: User, saved: Taking) {
  if not may_release(user, saved) {
    fail calls.forbidden("Only its taker or a lead engineer can release a jar.")
  }
}
