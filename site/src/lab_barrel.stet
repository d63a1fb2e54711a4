// What to weigh or pour for a lab barrel, which is 350 mL.
import ../../share/materials { Portion, Unit }
import ../../share/pairs { Amount, Thousandths, amount_text }

// How many grams or milliliters one of each unit is, as a fraction.
table share_of_barrel(unit: Unit) -> (Int, Int) {
  :pounds_per_barrel                                    => (1, 1)
  :kilograms_per_cubic_meter or :liters_per_cubic_meter => (350, 1_000)
  :percent_by_volume                                    => (350, 100)
  :gallons_per_barrel                                   => (350, 42)
}

table lab_unit(unit: Unit) -> Str {
  :pounds_per_barrel or :kilograms_per_cubic_meter                     => "g"
  :gallons_per_barrel or :liters_per_cubic_meter or :percent_by_volume => "mL"
}

// This rounds up, so a jar never has less than the amount that its pass would clear.
fn lab_amount(amount: Amount, unit: Unit) -> Thousandths {
  claim is_enough(result.units, amount.units, unit)
  claim not is_enough(result.units - 1, amount.units, unit)

  (times, over) = share_of_barrel(unit)
  Thousandths.units((amount.units * times).ceil_div(over))
}

// Both numbers are in thousandths.
spec fn is_enough(measured: Int, amount: Int, unit: Unit) -> Bool {
  match unit {
    :pounds_per_barrel => measured >= amount
    :kilograms_per_cubic_meter | :liters_per_cubic_meter => 100 * measured >= 35 * amount
    :percent_by_volume => 10 * measured >= 35 * amount
    :gallons_per_barrel => 42 * measured >= 350 * amount
  }
}

pub fn to_measure(portion: Portion) -> Text {
  unit = portion.additive.unit
  "{amount_text(lab_amount(portion.amount, unit))} {lab_unit(unit)}"
}
