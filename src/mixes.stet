// Mixes that are saved for the whole crew to see. Their marks are worked out at each reading.
import calls { Edit, Seen }
import fields
import server/backend { Now, Tx, User }
import ../share/grids { Grid, Tally, tally }
import ../share/marks { Mark }
import ../share/materials { Name }
import ../share/mix { Mix }
import ./access
import ./account
import ./catalog
import ./checking
import ./mix_claims { is_true_grid, is_true_headline }
import ./state { State }
import ./validity { is_savable_mix, is_valid }

// In the server's calls, a mix is named `plan`. A page that's already open relies on that.
pub data Recipe { name: Name, plan: Mix }

fn recipe_of(saved: state.SavedMix) -> Recipe { Recipe { name: saved.name, plan: saved.mix } }

pub data ShownMix {
  key id: Text,
  recipe: Recipe,
  grid: Grid,
  owner: Text,
  saved_at: Moment,
  may_change: Bool,
  may_delete: Bool,
}

export query one(user: User, db: State, id: Text) -> ShownMix {
  claim if is_valid(db) { succeeds == (db.mixes.row(id) is not none) }
  claim if is_valid(db) and db.mixes.row(id) is some(row) {
    succeeds
      and result.recipe == Recipe { name: row.name, plan: row.mix }
      and is_true_grid(db, row.mix, result.grid, since: none)
  }

  saved = find(db, id)
  ShownMix {
    id,
    recipe: recipe_of(saved),
    grid: checking.grid_for(db, saved.mix),
    owner: account.name_of(db, saved.owner_id),
    saved_at: saved.saved_at,
    may_change: access.may_change_mix(user, saved),
    may_delete: access.may_delete_mix(user, saved),
  }
}

pub data ListedMix {
  key id: Text,
  name: Text,
  fluid: Text,
  additives: Text,
  counts: Tally,
  worst: Mark,
  owner: Text,
  saved_at: Moment,
}

pub ListedMix is fields.Fields

export query list(_: User, db: State) -> List<ListedMix> {
  claim if is_valid(db) {
    succeeds
      and result.map(it => it.id) == db.mixes.entries().map(row => row.0)
      and every shown in result { is_truly_listed(db, shown) }
  }

  db.mixes.all().keys().map(id => listed(db, id))
}

spec fn is_truly_listed(db: State, shown: ListedMix) -> Bool {
  db.mixes.row(shown.id) is some(saved)
    and shown.name == saved.name
    and shown.counts == tally(checking.cells_for(db, saved.mix))
    and is_true_headline(db, saved.mix, shown.worst, since: none)
}

fn listed(db: State, id: Str) -> ListedMix {
  claim if is_valid(db) and db.mixes.row(id) is not none {
    succeeds and result.id == id and is_truly_listed(db, result)
  }

  saved = find(db, id)
  grid = checking.grid_for(db, saved.mix)
  counts = tally(grid.cells)
  proof if is_valid(db) {
    mix_claims.true_cells_give_a_true_headline(db, saved.mix, grid.cells, since: none)
  }

  ListedMix {
    id,
    name: saved.name,
    fluid: grid.fluid.name,
    additives: grid.portions.map(portion => portion.additive.name).join(", "),
    counts,
    worst: counts.worst(),
    owner: account.name_of(db, saved.owner_id),
    saved_at: saved.saved_at,
  }
}

// Each saved mix is checked whenever they're listed, so without a limit, one newcomer could slow
// that down for everyone.
const max_mixes_each = 100

export mutation save(
  user: User,
  now: Now,
  edit db: State,
  edit tx: Tx,
  plan: Mix,
  name: Name,
) -> Text {
  claim succeeds
    == (is_savable_mix(old db, plan)
      and (old db).mixes.rows_with(it => it.owner, user.id).size() < 100)
  claim if succeeds {
    db.mixes.row(result) is some(row) and recipe_of(row) == Recipe { name, plan }
  }

  claim if succeeds {
    (old db).mixes.row(result) is none and db.mixes.differs_only_at((old db).mixes, result)
  }

  check_savable(db, plan)
  if db.mixes.count_by(it => it.owner, user.id) >= max_mixes_each {
    fail calls.invalid("You have {max_mixes_each} saved mixes. Delete one to make room.")
  }

  id = tx.new_id()
  db.mixes.insert(id, state.SavedMix { name, mix: plan, owner_id: user.id, saved_at: now })
  id
}

fn check_savable(db: State, mix: Mix) {
  claim succeeds == is_savable_mix(db, mix)

  checking.check_mix(db, mix)
  catalog.check_total(db, mix.doses, "mix")
}

const changed_elsewhere = "You've changed this mix on another screen. Save this one as a new mix, or cancel to see the other."

export mutation update(
  user: User,
  now: Now,
  edit db: State,
  id: Text,
  change: Edit<Recipe>,
) -> Recipe {
  claim if succeeds { db.mixes.row(id) is some(row) and recipe_of(row) == result }
  claim db.mixes.differs_only_at((old db).mixes, id)

  saved = find(db, id)
  access.check_may_change_mix(user, saved)
  recipe = change.over(recipe_of(saved), message: changed_elsewhere)
  check_savable(db, recipe.plan)
  db.mixes.put(id, state.SavedMix { ..saved, name: recipe.name, mix: recipe.plan, saved_at: now })
  recipe
}

export mutation delete(user: User, edit db: State, id: Text, seen: Seen<Recipe>) {
  claim if succeeds { db.mixes.row(id) is none }
  claim db.mixes.differs_only_at((old db).mixes, id)

  saved = db.mixes.get(id) else return
  access.check_may_delete_mix(user, saved)
  seen.check_unchanged(recipe_of(saved))
  db.mixes.remove(id)
}

fn find(db: State, id: Str) -> state.SavedMix {
  db.mixes.get(id) else fail calls.not_found("That mix has been deleted.")
}
