// The list of additives and base fluids that tests and mixes choose from.
import extra/text_order
import server/backend { User }
import ../share/materials { Additive, Catalog }
import ./state { State }

export query list(_: User, db: State) -> Catalog {
  var additives = db.additives.all().map(row => shown_additive(row.key(), row.value()))
  text_order.sort_by(edit additives, additive => additive.name)
  Catalog { additives }
}

fn shown_additive(id: Str, saved: state.Additive) -> Additive {
  Additive { id, name: saved.name, purpose: saved.purpose, unit: saved.unit }
}
