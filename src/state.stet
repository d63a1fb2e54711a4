// What the server saves, and the rules that it follows. Rows are held in memory, and each change is
// synced to a log on disk before the reply is sent.
import time
import server/members
import server/saved_state
import server/store
import ../share/marks { Finding, Outcome, is_old }
import ../share/materials { Name, Purpose, Unit }
import ../share/mix { Mix }
import ../share/name_matching
import ../share/pairs { Pair }
import ./roles { Role }
import ./state_rules
import ./validity { is_valid, is_valid_pair, is_valid_mix, is_valid_taking }

// A form shows the message that follows each `where`.
pub type UserName = Text
  where not it.is_blank() and it.char_count() <= 100, "Enter a name of up to 100 characters."

pub type Notes = Text where it.char_count() <= 2_000, "Keep the notes to 2,000 characters."

pub type Reason = Text
  where not it.is_blank() and it.char_count() <= 500, "Say what was wrong, in up to 500 characters."

// Names aren't in a unique index, since an earlier release may have saved two that now count as the
// same, and the server has to start for one to be renamed. Rules stop any more.
pub data NameIndexes { name: store.Index<Text> }

pub NameIndexes is store.Indexes<Text, UserName> {
  fn add_keys(edit self, _id: Text, name: UserName) { @name.add(name_matching.key(name)) }
}

pub data Additive { name: Name, purpose: Purpose, unit: Unit }
pub data AdditiveIndexes { name: store.Index<Text> }

pub AdditiveIndexes is store.Indexes<Text, Additive> {
  fn add_keys(edit self, _id: Text, additive: Additive) {
    @name.add(name_matching.key(additive.name))
  }
}

pub data Fluid { name: Name }
pub data FluidIndexes { name: store.Index<Text> }

pub FluidIndexes is store.Indexes<Text, Fluid> {
  fn add_keys(edit self, _id: Text, fluid: Fluid) { @name.add(name_matching.key(fluid.name)) }
}

pub data Retirement { by_id: Text, at: Moment, reason: Reason }

pub data BenchTest {
  pair: Pair,
  outcome: Outcome,
  tested_on: time.Date,
  notes: Notes,
  author_id: Text,
  recorded_at: Moment,
  retirement: Retirement? = none,
}

pub fn BenchTest.finding(self, since: time.Date? = none) -> Finding {
  // The claims about marks read saved tests through this, so only this would notice a slip here.
  claim result.pair == @pair and result.outcome == @outcome
  claim result.is_retired == (@retirement is not none)

  Finding {
    pair: @pair,
    outcome: @outcome,
    is_retired: @retirement is not none,
    is_old: is_old(@tested_on, since),
  }
}

spec fn BenchTest.uses(self, id: Str) -> Bool {
  @pair.fluid_id == id or @pair.first.additive_id == id or @pair.second.additive_id == id
}

pub spec fn BenchTest.is_of(self, one_id: Str, other_id: Str) -> Bool {
  (first_id, second_id) = (@pair.first.additive_id, @pair.second.additive_id)
  (first_id == one_id and second_id == other_id) or (first_id == other_id and second_id == one_id)
}

// `material` has the id of each additive and base fluid that a row uses.
pub data TestIndexes { additives: store.Index<(Text, Text)>, material: store.Index<Text> }

pub TestIndexes is store.Indexes<Int, BenchTest> {
  fn add_keys(edit self, _number: Int, saved: BenchTest) {
    Pair { fluid_id, first, second } = saved.pair
    @additives.add(pair_key(first.additive_id, second.additive_id))
    @material.add(fluid_id)
    @material.add(first.additive_id)
    @material.add(second.additive_id)
  }
}

// This is the same whichever additive comes first.
pub fn pair_key(one_id: Str, other_id: Str) -> (Text, Text) {
  if one_id <= other_id { (one_id, other_id) } else { (other_id, one_id) }
}

pub data SavedMix { name: Name, mix: Mix, owner_id: Text, saved_at: Moment }

pub SavedMix is store.Row { mix as "plan" }  // That's its name on disk.

spec fn SavedMix.uses(self, id: Str) -> Bool {
  @mix.fluid_id == id or any dose in @mix.doses { dose.additive_id == id }
}

pub data MixIndexes { owner: store.Index<Text>, material: store.Index<Text> }

pub MixIndexes is store.Indexes<Text, SavedMix> {
  fn add_keys(edit self, _id: Text, saved: SavedMix) {
    claim every id: Text {
      @material.has(id) == ((old @material).has(id) or saved.uses(id))
    }

    claim every id: Text {
      @owner.has(id) == ((old @owner).has(id) or id == saved.owner_id)
    }

    @owner.add(saved.owner_id)
    @material.add(saved.mix.fluid_id)
    for dose in saved.mix.doses { @material.add(dose.additive_id) }
  }
}

// A jar that an engineer is mixing. The row goes when the taking ends.
pub data Taking { jar: Pair, taker_id: Text, taken_at: Moment }

pub type JarKey = (Text, Text, Text, Int, Int)

// This is the same whichever additive comes first.
pub fn jar_key(jar: Pair) -> JarKey {
  Pair { fluid_id, first, second } = jar.in_order()
  (fluid_id, first.additive_id, second.additive_id, first.amount.units, second.amount.units)
}

// The rules find a jar's taking by its key, so only this would notice a slip there.
pub proof fn only_the_same_jar_has_the_same_key(one: Pair, other: Pair) {
  require one.first.additive_id != one.second.additive_id

  claim (jar_key(one) == jar_key(other)) == (one == other or one == other.swapped())
}

pub data TakingIndexes { taker: store.Index<Text>, material: store.Index<Text> }

pub TakingIndexes is store.Indexes<JarKey, Taking> {
  fn add_keys(edit self, _key: JarKey, saved: Taking) {
    @taker.add(saved.taker_id)
    @material.add(saved.jar.fluid_id)
    @material.add(saved.jar.first.additive_id)
    @material.add(saved.jar.second.additive_id)
  }
}

// Everyone who is signed in may see all of these rows, so none of them is private.
pub type State {
  // By user id. Show these to others, and not email addresses.
  pub names: store.Table<Text, UserName, store.InMemory, NameIndexes> = store.Table(),
  pub additives: store.Table<Text, Additive, store.InMemory, AdditiveIndexes> = store.Table(),
  pub fluids: store.Table<Text, Fluid, store.InMemory, FluidIndexes> = store.Table(),
  pub mixes: store.Table<Text, SavedMix, store.InMemory, MixIndexes> = store.Table(),

  // By number, from 1.
  pub tests: store.Table<Int, BenchTest, store.InMemory, TestIndexes> = store.Table(),

  // By jar, so there's no room for a second taker.
  pub takings: store.Table<JarKey, Taking, store.InMemory, TakingIndexes> = store.Table(),
}

pub State is store.Tables

pub fn State.uses_material(self, id: Str) -> Bool {
  spec is_tested = any number: Int { @tests.row(number) is some(saved) and saved.uses(id) }
  spec is_mixed = any mix_id: Text { @mixes.row(mix_id) is some(saved) and saved.uses(id) }
  claim result == (is_tested or is_mixed)

  @tests.count_by(it => it.material, id) > 0 or @mixes.count_by(it => it.material, id) > 0
}

// Every test of two additives, in any base fluid, with the oldest first.
pub fn State.tests_of(self, one_id: Str, other_id: Str) -> List<(Int, BenchTest)> {
  spec expected = @tests.entries().filter(row => row.1.is_of(one_id, other_id))
  claim identical(result, expected)

  found = @tests.all_with_key(it => it.additives, pair_key(one_id, other_id)).to_list()
  prove every row in found { @tests.row(row.0) is some(saved) and identical(saved, row.1) }
  prove every row in found { row.1.is_of(one_id, other_id) }
  prove found.all_distinct(row => row.0)
  prove expected.strictly_sorted((a, b) => a.0 < b.0)
  prove every row in found { expected.has(row) }
  prove every row in expected { found.has(row) }
  prove found.strictly_sorted((a, b) => a.0 < b.0)
  proof same_members_sorted(found, expected, (a, b) => a.0 < b.0)
  found
}

pub const database = saved_state.Database<State>.new()

// Users sign in with an email address that they've shown is theirs. Their session is in a cookie.
pub const store_options: saved_state.Options = saved_state.Options {
  members: members.Options {
    token_transport: :cookie,
    names: :confirmed_emails,
    // This lets one lead engineer remove another who has left.
    top_role: Role.lead.rank(),
  },
}

pub State is saved_state.Stored {
  keeps_members = true
  keeps_jobs = true
  staff_role = Role.lead.rank()  // The lowest rank for an export that takes `Staff`.

  // This runs after every change, whichever mutation, job or sign-up made it. If a rule is broken,
  // nothing is saved.
  fn rules(before: State, after: State, edit tx: saved_state.Tx) {
    // A new table won't compile until it's listed here, as a reminder to give it rules.
    State { names: _, additives: _, fluids: _, mixes: _, tests: _, takings: _ } = after

    own_name = state_rules.sets_only_own_name(before, after, tx)
    kept_own_name = tx.keeps_rule("only a lead can set someone else's name", own_name)
    proved require kept_own_name

    free_names = state_rules.gives_nobody_a_taken_name(before, after)
    kept_free_names = tx.keeps_rule("nobody is given a name that another person has", free_names)
    proved require kept_free_names

    adders = state_rules.only_engineers_add(before, after, tx)
    kept_adders = tx.keeps_rule("only an engineer can add to the catalog", adders)
    proved require kept_adders

    correctors = state_rules.only_leads_correct(before, after, tx)
    kept_correctors = tx.keeps_rule("only a lead can correct the catalog", correctors)
    proved require kept_correctors

    units = state_rules.keeps_units(before, after)
    kept_units = tx.keeps_rule("an additive's unit never changes", units)
    proved require kept_units

    new_names = state_rules.gives_no_name_twice(before, after)
    kept_new_names = tx.keeps_rule("a name in the catalog isn't given twice", new_names)
    proved require kept_new_names

    authors = state_rules.only_engineers_record(before, after, tx)
    kept_authors = tx.keeps_rule("only an engineer records a test, in their own name", authors)
    proved require kept_authors

    stamps = state_rules.stamps_tests_with_the_time(before, after, tx)
    kept_stamps = tx.keeps_rule("a test says truly when it was recorded", stamps)
    proved require kept_stamps

    // These two aren't invariants, since a start would then refuse an earlier release's tests.
    years = state_rules.new_tests_have_a_full_year(before, after)
    kept_years = tx.keeps_rule("a new test isn't dated before the year 1000", years)
    proved require kept_years

    jar_totals = state_rules.new_tests_total_100_percent_at_most(before, after)
    kept_jar_totals = tx.keeps_rule("a new test hasn't over 100 percent in all", jar_totals)
    proved require kept_jar_totals

    history = state_rules.keeps_every_test(before, after)
    kept_history = tx.keeps_rule("a test is never edited, deleted or brought back", history)
    proved require kept_history

    retirers = state_rules.only_author_or_lead_retires(before, after, tx)
    kept_retirers = tx.keeps_rule("only its author or a lead retires a test", retirers)
    proved require kept_retirers

    owners = state_rules.only_owners_change_mixes(before, after, tx)
    kept_owners = tx.keeps_rule("a mix is its owner's, though a lead can delete it", owners)
    proved require kept_owners

    quota = state_rules.keeps_to_100_mixes_each(before, after)
    kept_quota = tx.keeps_rule("nobody has more than 100 saved mixes", quota)
    proved require kept_quota

    // This isn't among the invariants, since a start would then refuse an earlier release's mixes.
    totals = state_rules.percentages_total_100_at_most(before, after)
    kept_totals = tx.keeps_rule("a mix isn't saved with over 100 percent in all", totals)
    proved require kept_totals

    takers = state_rules.only_engineers_take_jars(before, after, tx)
    kept_takers = tx.keeps_rule("only an engineer takes a jar, and only a free one", takers)
    proved require kept_takers

    jar_quota = state_rules.keeps_to_50_jars_each(before, after)
    kept_jar_quota = tx.keeps_rule("nobody has more than 50 jars", jar_quota)
    proved require kept_jar_quota

    enders = state_rules.only_taker_or_lead_releases(before, after, tx)
    kept_enders = tx.keeps_rule("only its taker or a lead releases a jar", enders)
    proved require kept_enders

    endings = state_rules.tests_end_takings(before, after)
    kept_endings = tx.keeps_rule("a test of a jar ends its taking", endings)
    proved require kept_endings
  }

  fn invariants(before: State, after: State, edit checks: saved_state.Checks) {
    tested = state_rules.tests_use_the_catalog(before, after)
    kept_tested =
      checks.keeps_rule("a test is of two additives and a fluid from the catalog", tested)
    proved require kept_tested

    dates = state_rules.tests_are_in_the_past(before, after)
    kept_dates = checks.keeps_rule("a test isn't dated in the future", dates)
    proved require kept_dates

    sizes = state_rules.mixes_have_2_to_20_additives(before, after)
    kept_sizes = checks.keeps_rule("a mix has 2 to 20 additives, each once", sizes)
    proved require kept_sizes

    percentages = state_rules.percentages_are_possible(before, after)
    kept_percentages = checks.keeps_rule("a percentage is at most 100", percentages)
    proved require kept_percentages

    mixed = state_rules.mixes_use_the_catalog(before, after)
    kept_mixed = checks.keeps_rule("a mix is made from the catalog", mixed)
    proved require kept_mixed

    jars = state_rules.takings_are_under_their_jars(before, after)
    kept_jars = checks.keeps_rule("a jar has one taker at most", jars)
    proved require kept_jars

    taken = state_rules.takings_use_the_catalog(before, after)
    kept_taken = checks.keeps_rule("a taken jar is made from the catalog", taken)
    proved require kept_taken

    used = state_rules.keeps_what_is_used(before, after)
    kept_used = checks.keeps_rule("nothing in use leaves the catalog", used)
    proved require kept_used

    // A row is valid when it's added, and the rules above keep it so. To a start, every row is new.
    prove every number: Int {
      if checks.have_passed() and before.tests.row(number) is none {
        if after.tests.row(number) is some(saved) { is_valid_pair(after, saved.pair) }
      }
    }

    prove every id: Text {
      if checks.have_passed() and before.mixes.row(id) is none {
        if after.mixes.row(id) is some(saved) { is_valid_mix(after, saved.mix) }
      }
    }

    prove every key: JarKey {
      if checks.have_passed() and before.takings.row(key) is none {
        if after.takings.row(key) is some(saved) { is_valid_taking(after, key, saved.jar) }
      }
    }

    proved require if is_valid(before) and checks.have_passed() { is_valid(after) }
  }
}
