import server/scenarios { anonymous, wait }
import ../share/marks { Mark }
import ../share/pairs { Dose }
import ./helpers/rig { Rig, dose, entry, on_rig }

with scenarios

fn marks_of(rig: Rig, mix: Mix) -> List<Mark> {
  rig.cy.send(Server.checking.grid(mix)).cells.map(cell => cell.verdict.mark)
}

test "a failure stands through later passes, until it's retired" {
  on_rig(rig => {
    mix = Mix { fluid_id: rig.fresh, doses: [dose(rig.gel, 20), dose(rig.lime, 4)] }
    expect marks_of(rig, mix) == [:untested]
    failure = rig.record(:failure, rig.gel_and_lime(20, 4).swapped())
    expect marks_of(rig, mix) == [:failed]

    wait(1m)
    pass = rig.lead.send(Server.bench.record(entry(:pass, rig.gel_and_lime(30, 6), "2027-03-01")))
    expect marks_of(rig, mix) == [:disputed]
    expect marks_of(rig, Mix { ..mix, fluid_id: rig.brine }) == [:untested]

    rig.retire(failure)
    expect marks_of(rig, mix) == [:passed]
    rig.lead.send(Server.bench.retire(pass, "The scale was off"))
    expect marks_of(rig, mix) == [:untested]
  })
}

test "a failure stands when the same jar then passes, even for its own author" {
  on_rig(rig => {
    jar = rig.gel_and_lime(20, 4)
    _ = rig.record(:failure, jar)
    _ = each(rig.bo, rig.lead).send(Server.bench.record(entry(:pass, jar)))
    expect marks_of(rig, Mix { fluid_id: rig.fresh, doses: [jar.first, jar.second] }) == [:disputed]
  })
}

test "a mix that can't be checked is refused, with the reason" {
  on_rig(rig => {
    (gel, lime) = (dose(rig.gel, 10), dose(rig.lime, 4))
    refusals: List<(List<Dose>, Text)> = [
      ([], "A mix needs from 2 to 20 additives."),
      ([gel], "A mix needs from 2 to 20 additives."),
      (List.filled(21, gel), "A mix needs from 2 to 20 additives."),
      ([gel, lime, gel], "List each additive once, with its whole amount."),
      ([gel, dose("x", 1)], "That additive is no longer in the catalog."),
      ([gel, dose(rig.oil, 101)], "Oil is a percentage, so it can't be over 100."),
    ]

    for (doses, message) in refusals {
      expect marks_of(rig, Mix { fluid_id: rig.fresh, doses }) fails e and e.message == message
    }

    mix = Mix { fluid_id: rig.fresh, doses: [gel, lime] }
    expect anonymous().send(Server.checking.grid(mix)) fails e and e.kind is :signed_out
  })
}
