// Generic products and base fluids, so that a new crew needn't begin by typing them. No tests come
// with them, since a mark should only ever rest on the crew's own bench.
import server/backend { Tx, User }
import ../share/materials { Name, Purpose, Unit }
import ./access
import ./catalog
import ./state { State }

const fluids: List<Name> = ["Fresh water", "Seawater", "7% KCl brine", "Mineral oil"]

const additives: List<(Name, Purpose, Unit)> = [
  ("Barite", :weighting, :pounds_per_barrel),
  ("Bentonite", :viscosifier, :pounds_per_barrel),
  ("Calcium carbonate", :lost_circulation, :pounds_per_barrel),
  ("Caustic soda", :alkalinity, :pounds_per_barrel),
  ("Glutaraldehyde", :biocide, :gallons_per_barrel),
  ("Glycol", :shale_inhibitor, :percent_by_volume),
  ("Lignosulfonate", :thinner, :pounds_per_barrel),
  ("Lime", :alkalinity, :pounds_per_barrel),
  ("PAC-LV", :fluid_loss, :pounds_per_barrel),
  ("PHPA", :shale_inhibitor, :pounds_per_barrel),
  ("Soda ash", :alkalinity, :pounds_per_barrel),
  ("Sodium sulfite", :corrosion, :pounds_per_barrel),
  ("Starch", :fluid_loss, :pounds_per_barrel),
  ("Xanthan gum", :viscosifier, :pounds_per_barrel),
]

// This leaves alone any that someone has added meanwhile.
export mutation add(user: User, edit db: State, edit tx: Tx) {
  access.check_may_add_to_catalog(user)
  for name in fluids {
    invariant has_only_grown(old db, db)
    invariant has_no_new_twins(old db, db)

    if catalog.fluid_named(db, name) is none { _ = catalog.add_fluid(user, edit db, edit tx, name) }
  }

  for (name, purpose, unit) in additives {
    invariant has_only_grown(old db, db)
    invariant has_no_new_twins(old db, db)

    if catalog.additive_named(db, name) is not none { continue }
    _ = catalog.add_additive(user, edit db, edit tx, name, purpose, unit)
  }
}

spec fn has_only_grown(before: State, after: State) -> Bool {
  every id: Text {
    (before.fluids.row(id) is none or identical(after.fluids.row(id), before.fluids.row(id)))
      and (before.additives.row(id) is none
        or identical(after.additives.row(id), before.additives.row(id)))
  }
}

spec fn has_no_new_twins(before: State, after: State) -> Bool {
  every key: Text {
    after.fluids.rows_with(it => it.name, key).size()
        <= max(1, before.fluids.rows_with(it => it.name, key).size())
      and after.additives.rows_with(it => it.name, key).size()
        <= max(1, before.additives.rows_with(it => it.name, key).size())
  }
}
