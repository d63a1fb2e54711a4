import ../../share/materials { Additive }

fn measured(amount: Amount, unit: Unit) -> Text {
  to_measure(Portion { additive: Additive { id: "x", name: "X", purpose: :other, unit }, amount })
}

test "each unit is measured in grams or milliliters, and rounded up" {
  expect measured(20, :pounds_per_barrel) == "20 g"
  expect measured(57, :kilograms_per_cubic_meter) == "19.95 g"
  expect measured(0.001, :liters_per_cubic_meter) == "0.001 mL"
  expect measured(100, :liters_per_cubic_meter) == "35 mL"
  expect measured(60, :percent_by_volume) == "210 mL"
  expect measured(0.42, :gallons_per_barrel) == "3.5 mL"
  expect measured(1, :gallons_per_barrel) == "8.334 mL"
  expect measured(10_000, :gallons_per_barrel) == "83333.334 mL"
}
