// Each function here says whether one change keeps one rule. state.stet lists them, and holds every
// change to them. They share nothing with access.stet, so a slip there can't loosen them too.
import server/saved_state { Tx }
import ./roles { Role }
import ./state { State }

pub fn sets_only_own_name(before: State, after: State, tx: Tx) -> Bool {
  tx.role >= Role.lead.rank()
    or after.names.all_changes(before.names, (id, _, _) => id == tx.user_id)
}

// ## The catalog

pub fn only_engineers_add(before: State, after: State, tx: Tx) -> Bool {
  is_untouched = after.additives.all_changes(before.additives, (_, _, _) => false)
    and after.fluids.all_changes(before.fluids, (_, _, _) => false)
  is_untouched or tx.role >= Role.engineer.rank()
}

pub fn only_leads_correct(before: State, after: State, tx: Tx) -> Bool {
  only_adds = after.additives.all_old_rows(before.additives, _ => false)
    and after.fluids.all_old_rows(before.fluids, _ => false)
  only_adds or tx.role >= Role.lead.rank()
}

pub fn keeps_units(before: State, after: State) -> Bool {
  after.additives.all_changes(before.additives, (_, was, now) => {
    was is none or now is none or was?.unit == now?.unit
  })
}
