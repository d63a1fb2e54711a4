import server/scenarios
import ../share/materials { Unit }
import ../share/pairs { Amount }
import ./helpers/rig { Rig, dose, on_rig, on_rig_with_mixes }

with scenarios

const joint: List<Text> = ["20 + 4: Spud Mid Deep Pill"]
const split: List<Text> = ["10 + 4: Deep Pill", "15 + 3: Mid Pill", "20 + 2: Spud Pill"]

test "a group gets one jar, whichever additive a mix has first, and another fluid gets its own" {
  on_rig_with_mixes(rig => {
    rig.save("Sweep", Pair { ..rig.gel_and_lime(5, 1).swapped(), fluid_id: rig.brine })
    expect rig.plan() == joint + ["5 + 1: Sweep"]
    rig.save("Slug", rig.gel_and_lime(1, 5).swapped())
    expect rig.plan() == ["20 + 5: Spud Mid Deep Pill Slug", "5 + 1: Sweep"]
  })
}

test "a failure against the joint jar splits it, and a later pass doesn't mend that" {
  on_rig_with_mixes(rig => {
    _ = rig.record(:failure, rig.gel_and_lime(20, 4))
    expect rig.plan() == split
    _ = rig.record(:pass, rig.gel_and_lime(20, 4))
    expect rig.plan() == split
    _ = rig.record(:pass, rig.gel_and_lime(15, 3))
    expect rig.plan() == ["10 + 4: Deep", "20 + 2: Spud"]
  })
}

test "a failure that's stronger, retired or in another fluid leaves the joint jar" {
  on_rig_with_mixes(rig => {
    match each("stronger", "retired", "elsewhere") {
      "stronger" => _ = rig.record(:failure, rig.gel_and_lime(20, 5))
      "retired" => rig.retire(rig.record(:failure, rig.gel_and_lime(20, 4)))
      else => _ = rig.record(:failure, Pair { ..rig.gel_and_lime(20, 4), fluid_id: rig.brine })
    }

    expect rig.plan() == joint
  })
}

test "equal needs share a jar" {
  on_rig_with_mixes(rig => {
    rig.save("Twin", rig.gel_and_lime(20, 2).swapped())
    _ = rig.record(:failure, rig.gel_and_lime(20, 4))
    expect rig.plan() == ["20 + 2: Spud Pill Twin", "10 + 4: Deep Pill", "15 + 3: Mid Pill"]
  })
}

test "the joint jar isn't used while its failure would spoil a passed mix" {
  on_rig_with_mixes(rig => {
    thick = each(rig.gel_and_lime(30, 1), rig.gel_and_lime(1, 4.001).swapped())
    _ = rig.record(:pass, thick)
    rig.save("Thick", thick)
    expect rig.plan() == split
    rig.delete("Thick")
    expect rig.plan() == joint
  })
}

test "a passed mix that has no more of either additive, or is in another fluid, splits nothing" {
  on_rig_with_mixes(rig => {
    passed = each(rig.gel_and_lime(20, 1), Pair { ..rig.gel_and_lime(30, 1), fluid_id: rig.brine })
    _ = rig.record(:pass, passed)
    rig.save("Thin", passed)
    expect rig.plan() == joint
  })
}

fn plan_with_oil(rig: Rig, unit: Unit, amount: Amount) -> List<Text> {
  (glycol, oil) = (rig.add("Glycol", :percent_by_volume), rig.add("Soybean oil", unit))
  rig.save("A", Pair { fluid_id: rig.fresh, first: dose(glycol, 60), second: dose(oil, 10) })
  rig.save("B", Pair { fluid_id: rig.fresh, first: dose(glycol, 10), second: dose(oil, amount) })
  rig.plan()
}

test "a joint jar's two percentages total 100 at most" {
  (unit, amount, expected): (Unit, Amount, List<Text>) = each(
    (:percent_by_volume, 40, ["60 + 40: A B"]),
    (:percent_by_volume, 40.001, ["10 + 40.001: B", "60 + 10: A"]),
    (:liters_per_cubic_meter, 40.001, ["60 + 40.001: A B"]),
  )

  on_rig(rig => { expect plan_with_oil(rig, unit, amount) == expected })
}
