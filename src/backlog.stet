// The untested pairs that saved mixes are waiting on.
import server/backend { User }
import ../share/materials { Fluid, Portion }
import ../share/pairs { Pair }
import ./catalog
import ./checking
import ./state { State }

// One jar to mix, and the names of the saved mixes that have just that pair in just those amounts.
pub data Jar { fluid: Fluid, first: Portion, second: Portion, mixes: List<Text> }

// The jars that the most mixes need come first, and then those of the oldest mixes.
export query list(_: User, db: State) -> List<Jar> {
  var jars = List<Jar>()
  for pair, mixes in untested_pairs(db) {
    jars.push(Jar {
      fluid: catalog.fluid(db, pair.fluid_id),
      first: catalog.portion(db, pair.first),
      second: catalog.portion(db, pair.second),
      mixes,
    })
  }

  jars.sorted_by(jar => -jar.mixes.size)
}

fn untested_pairs(db: State) -> Map<Pair, List<Text>> {
  var waiting = Map<Pair, List<Text>>()
  for saved in db.mixes.all().values() {
    for cell in checking.cells_for(db, saved.plan) {
      if cell.verdict.mark == :untested {
        waiting.get_or_insert(in_order(cell.pair), []).push(saved.name)
      }
    }
  }

  waiting
}

fn in_order(pair: Pair) -> Pair {
  if pair.first.additive_id <= pair.second.additive_id { pair } else { pair.swapped() }
}
