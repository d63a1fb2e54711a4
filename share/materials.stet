// The additives and base fluids that the crew works with.
import ./pairs { Amount, Dose, amount_text }

pub type Name = Text
  where not it.is_blank() and it.char_count() <= 60, "Enter a name of up to 60 characters."

// Every unit is a concentration, so a jar on the bench can be compared with a whole pit.
pub table Unit              | label: Str {
  pounds_per_barrel         | "lb/bbl"
  gallons_per_barrel        | "gal/bbl"
  kilograms_per_cubic_meter | "kg/m³"
  liters_per_cubic_meter    | "L/m³"
  percent_by_volume         | "% vol"
}

pub table Purpose  | label: Str {
  viscosifier      | "Viscosifier"
  weighting        | "Weighting agent"
  fluid_loss       | "Fluid-loss control"
  thinner          | "Thinner"
  shale_inhibitor  | "Shale inhibitor"
  alkalinity       | "pH and hardness"
  lost_circulation | "Lost circulation"
  lubricant        | "Lubricant"
  emulsifier       | "Emulsifier"
  biocide          | "Biocide"
  corrosion        | "Corrosion control"
  other            | "Other"
}

pub data Additive { key id: Text, name: Name, purpose: Purpose, unit: Unit }
pub data Fluid { key id: Text, name: Name }

// Both lists are in order of name.
pub data Catalog { additives: List<Additive>, fluids: List<Fluid> }

pub fn Catalog.additive(self, id: Str) -> Additive? { @additives.first_where(it => it.id == id) }

// A dose as people see it, with its additive's name and unit.
pub data Portion { additive: Additive, amount: Amount }

pub fn Portion.measure(self) -> Text { "{amount_text(@amount)} {@additive.unit.label}" }
pub fn Portion.dose(self) -> Dose { Dose { additive_id: @additive.id, amount: @amount } }

// How a pair is written, whether by its names or its amounts.
pub fn pair_text(first: Str, second: Str) -> Text { "{first} + {second}" }

pub fn names_of(first: Additive, second: Additive) -> Text { pair_text(first.name, second.name) }

pub fn measures_of(first: Portion, second: Portion) -> Text {
  pair_text(first.measure(), second.measure())
}
