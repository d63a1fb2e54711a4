import server/scenarios
import ../share/materials { Unit }
import ../share/pairs { Amount }
import ./helpers/rig { dose }
import ./helpers/well { Well, on_empty_well, on_well }

with scenarios

const joint: List<Text> = ["20 + 4: Spud Mid Deep Pill"]
const split: List<Text> = ["10 + 4: Deep Pill", "15 + 3: Mid Pill", "20 + 2: Spud Pill"]

test "a group gets one jar, whichever additive a mix has first, and another fluid gets its own" {
  on_well(well => {
    well.save("Sweep", Pair { ..well.jar(5, 1).swapped(), fluid_id: well.sea })
    expect well.plan() == joint + ["5 + 1: Sweep"]
    well.save("Slug", well.jar(1, 5).swapped())
    expect well.plan() == ["20 + 5: Spud Mid Deep Pill Slug", "5 + 1: Sweep"]
  })
}

test "a failure against the joint jar splits it, and a later pass doesn't mend that" {
  on_well(well => {
    _ = well.record(:failure, well.jar(20, 4))
    expect well.plan() == split
    _ = well.record(:pass, well.jar(20, 4))
    expect well.plan() == split
    _ = well.record(:pass, well.jar(15, 3))
    expect well.plan() == ["10 + 4: Deep", "20 + 2: Spud"]
  })
}

test "a failure that's stronger, retired or in another fluid leaves the joint jar" {
  on_well(well => {
    match each("stronger", "retired", "elsewhere") {
      "stronger" => _ = well.record(:failure, well.jar(20, 5))
      "retired" => well.retire(well.record(:failure, well.jar(20, 4)))
      else => _ = well.record(:failure, Pair { ..well.jar(20, 4), fluid_id: well.sea })
    }

    expect well.plan() == joint
  })
}

test "equal needs share a jar" {
  on_well(well => {
    well.save("Twin", well.jar(20, 2).swapped())
    _ = well.record(:failure, well.jar(20, 4))
    expect well.plan() == ["20 + 2: Spud Pill Twin", "10 + 4: Deep Pill", "15 + 3: Mid Pill"]
  })
}

test "the joint jar isn't used while its failure would spoil a passed mix" {
  on_well(well => {
    thick = each(well.jar(30, 1), well.jar(1, 4.001).swapped())
    _ = well.record(:pass, thick)
    well.save("Thick", thick)
    expect well.plan() == split
    well.delete("Thick")
    expect well.plan() == joint
  })
}

test "a passed mix that has no more of either additive, or is in another fluid, splits nothing" {
  on_well(well => {
    passed = each(well.jar(20, 1), Pair { ..well.jar(30, 1), fluid_id: well.sea })
    _ = well.record(:pass, passed)
    well.save("Thin", passed)
    expect well.plan() == joint
  })
}

fn plan_with_oil(well: Well, unit: Unit, amount: Amount) -> List<Text> {
  (glycol, oil) = (well.add("Glycol", :percent_by_volume), well.add("Oil", unit))
  well.save("A", Pair { fluid_id: well.fresh, first: dose(glycol, 60), second: dose(oil, 10) })
  well.save("B", Pair { fluid_id: well.fresh, first: dose(glycol, 10), second: dose(oil, amount) })
  well.plan()
}

test "a joint jar's two percentages total 100 at most" {
  (unit, amount, expected): (Unit, Amount, List<Text>) = each(
    (:percent_by_volume, 40, ["60 + 40: A B"]),
    (:percent_by_volume, 40.001, ["10 + 40.001: B", "60 + 10: A"]),
    (:liters_per_cubic_meter, 40.001, ["60 + 40.001: A B"]),
  )

  on_empty_well(well => { expect plan_with_oil(well, unit, amount) == expected })
}
