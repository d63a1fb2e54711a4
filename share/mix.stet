// A mix: a base fluid and what goes in it, whether or not anyone has saved it.
import ./pairs { Dose, Pair }

pub const max_additives = 20

pub data Mix { fluid_id: Text, doses: List<Dose> }

pub spec fn Mix.has_each_additive_once(self) -> Bool {
  @doses.all_distinct(dose => dose.additive_id)
}

// Whether this is two of the mix's doses, in the mix's order and base fluid.
pub spec fn Mix.has_pair(self, pair: Pair) -> Bool {
  pair.fluid_id == @fluid_id and any later in 0..@doses.size {
    any earlier in 0..later {
      pair.first == @doses[earlier] and pair.second == @doses[later]
    }
  }
}

pub spec fn additive_ids(pair: Pair) -> (Text, Text) {
  (pair.first.additive_id, pair.second.additive_id)
}

pub fn Mix.pairs(self) -> List<Pair> {
  claim every later in 0..@doses.size {
    every earlier in 0..later {
      result.has(Pair { fluid_id: @fluid_id, first: @doses[earlier], second: @doses[later] })
    }
  }

  claim every pair in result { @has_pair(pair) }
  claim if @has_each_additive_once() { result.all_distinct(additive_ids) }

  var found = List<Pair>()
  for later in 0..@doses.size {
    invariant if @has_each_additive_once() { found.all_distinct(additive_ids) }

    for earlier in 0..later {
      invariant every pair in found { @is_before(pair, earlier, later) }

      found.push(Pair { fluid_id: @fluid_id, first: @doses[earlier], second: @doses[later] })
    }
  }

  found
}

// Whether `Mix.pairs` comes to this pair before the one at these two positions.
spec fn Mix.is_before(self, pair: Pair, earlier: Int, later: Int) -> Bool {
  any j in 0..@doses.size {
    any i in 0..j {
      (j < later or (j == later and i < earlier))
        and pair.first.additive_id == @doses[i].additive_id
        and pair.second.additive_id == @doses[j].additive_id
    }
  }
}
