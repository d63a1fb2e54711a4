// Anyone can join, and an open screen fetches its data again after every save. So what one member
// saves mustn't make a screen heavy for everyone else.
import test_tabs
import server/scenarios
import ../share/materials { Name }
import ../share/mix { Mix }
import ../share/pairs { Amount, Thousandths }
import ./catalog
import ./helpers/rig { Rig, dose, on_rig }
import ./mixes

with scenarios, test_tabs

// No two of these mixes have a pair at the same amounts.
fn save_largest_mixes(rig: Rig, count: Int) {
  ids = List.filled_by(20, n => {
    name = Name.of("Additive {n}") else panic("it's short enough")
    rig.ann.send(Server.catalog.add_additive(name, :other, :pounds_per_barrel))
  })

  for n in 1..=count {
    amount = Amount.of(Thousandths.units(n)) else panic("it's above 0")
    mix = Mix { fluid_id: rig.fresh, doses: ids.map(id => dose(id, amount)) }
    _ = rig.cy.send(Server.mixes.save(mix, "Big"))
  }
}

// How many more bytes a screen takes to open, once Cy has saved that many mixes.
fn growth_of(rig: Rig, address: Str, count: Int) -> Int {
  before = rig.lead.open_tab(address, browser: "before").received_text().size
  save_largest_mixes(rig, count)
  rig.lead.open_tab(address, browser: "after").received_text().size - before
}

test "the untested list stays light when a newcomer saves large mixes" {
  on_rig(rig => { expect growth_of(rig, "/untested", 10) < 50_000 })
}

test "no screen grows by more than it took to save the mixes" {
  set_time_limit(2m)
  address =
    each("/", "/chart", "/mixes", "/tests", "/tests/new", "/catalog", "/people", "/untested")
  on_rig(rig => {
    // Saving a mix of 20 additives takes a request of over 1,200 bytes.
    expect growth_of(rig, address, 20) < 20 * 1_200
  })
}
