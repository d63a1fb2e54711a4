// A slow, plain bench plan, written from NOTES.md. It shares no code with the real one.
import ../share/marks { Mark }
import ../share/materials { Catalog }
import ../share/pairs { Amount, Pair }
import ./helpers/rig { dose }

pub data MixPair { mix: Text, pair: Pair }
pub data PlainTaking { jar: Pair, taker: Text }
pub data PlainJar { pair: Pair, taker: Text?, mixes: List<Text> }

fn amount_of(pair: Pair, id: Str) -> Amount? {
  [pair.first, pair.second].first_where(it => it.additive_id == id)?.amount
}

// The same pair with its additives as `group` has them, or none if it's of another group.
fn as_in(group: Pair, pair: Pair) -> Pair? {
  if pair.fluid_id != group.fluid_id { return none }
  (one_id, other_id) = (group.first.additive_id, group.second.additive_id)
  Pair {
    ..group,
    first: dose(one_id, try amount_of(pair, one_id)),
    second: dose(other_id, try amount_of(pair, other_id)),
  }
}

fn has_more(pair: Pair, than: Pair) -> Bool {
  pair.first.amount > than.first.amount or pair.second.amount > than.second.amount
}

fn served(jar: Pair, needs: [MixPair]) -> List<Text> {
  needs.filter(it => not has_more(it.pair, jar)).map(it => it.mix)
}

fn group_plan(
  group: Pair,
  are_percentages: Bool,
  all_pairs: [MixPair],
  takings: [PlainTaking],
  mark_of: fn(Pair) -> Mark,
) -> List<PlainJar> {
  pairs = all_pairs.filter_map(it => some(MixPair { mix: it.mix, pair: try as_in(group, it.pair) }))
  needs = pairs.filter(it => mark_of(it.pair) == :untested)
  var jars = List<PlainJar>(), left = copy needs
  for taking in takings {
    pair = as_in(group, taking.jar) else continue
    has_failure = mark_of(pair) is :failed | :disputed
    jars.push(PlainJar {
      pair,
      taker: taking.taker,
      mixes: if has_failure { [] } else { served(pair, needs) },
    })

    if not has_failure { left.retain(it => has_more(it.pair, pair)) }
  }

  joint = Pair {
    ..group,
    first: left.map(it => it.pair.first).max_by(it => it.amount) else return jars,
    second: left.map(it => it.pair.second).max_by(it => it.amount) else return jars,
  }

  is_split = mark_of(joint) is :failed | :disputed
    or (are_percentages and joint.first.amount + joint.second.amount > 100)
    or pairs.any(it => mark_of(it.pair) == :passed and has_more(it.pair, joint))
  strongest = left.map(it => it.pair).filter(pair => {
    left.all(other => other.pair == pair or has_more(pair, other.pair))
  })

  for pair in if is_split { Set.of(strongest) } else { Set.of([joint]) } {
    jars.push(PlainJar { pair, taker: none, mixes: served(pair, left) })
  }

  jars
}

// `pairs` has every pair of every saved mix, with the oldest mix's first.
pub fn plain_plan(
  stock: Catalog,
  pairs: [MixPair],
  takings: [PlainTaking],
  mark_of: fn(Pair) -> Mark,
) -> List<PlainJar> {
  var jars = List<PlainJar>()
  for at, one in stock.additives {
    for other in stock.additives[at + 1..] {
      are_percentages = [one, other].all(it => it.unit == :percent_by_volume)
      for fluid in stock.fluids {
        group = Pair { fluid_id: fluid.id, first: dose(one.id, 1), second: dose(other.id, 1) }
        jars += group_plan(group, are_percentages, pairs, takings, mark_of)
          .sorted_by(it => (it.pair.first.amount, it.pair.second.amount))
      }
    }
  }

  jars.sorted_by(it => -it.mixes.size)
}
