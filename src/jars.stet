// A jar as the Untested and Bench screens both show it, and as both search it.
import fields
import text_search
import ../share/materials { Fluid, Portion, names_of }
import ../share/pairs { Pair }
import ./catalog
import ./state { State }

// One jar to mix, and the names of the saved mixes that it's for.
pub data Jar { fluid: Fluid, first: Portion, second: Portion, mixes: List<Text> }

pub Jar is fields.Fields

pub spec fn Jar.pair(self) -> Pair {
  Pair { fluid_id: @fluid.id, first: @first.dose(), second: @second.dose() }
}

pub spec fn is_in_catalog(db: State, pair: Pair) -> Bool {
  db.fluids.row(pair.fluid_id) is not none
    and db.additives.row(pair.first.additive_id) is not none
    and db.additives.row(pair.second.additive_id) is not none
}

pub fn jar_for(db: State, pair: Pair, mixes: [Text]) -> Jar {
  claim succeeds == is_in_catalog(db, pair)
  claim if succeeds { result.pair() == pair and result.mixes == mixes }

  Jar {
    fluid: catalog.fluid(db, pair.fluid_id),
    first: catalog.portion(db, pair.first),
    second: catalog.portion(db, pair.second),
    mixes,
  }
}

pub fn Jar.has_words(self, words: [Text]) -> Bool {
  names = names_of(@first.additive, @second.additive)
  searched = text_search.fold(
    "{names} {@first.measure()} {@second.measure()} {@fluid.name} {@mixes.join(" ")}"
  )
  words.all(word => searched.contains(word))
}
