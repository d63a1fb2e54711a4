// An amount in a field. A bare Decimal would show 20 as "20.000", which could be read as twenty
// thousand.
import ../../share/pairs { Amount, Thousandths, amount_text }

pub data TypedAmount { value: Amount }

pub TypedAmount is Shown {
  fn text(self) -> Text { amount_text(@value) }
}

pub TypedAmount is FromText {
  is_number = true
  misfit = "must be from 0.001 to 10000, with at most three decimals"

  fn read(text: Str) -> TypedAmount? {
    if may_be_thousands(text) { return none }
    TypedAmount { value: try Amount.of(try Thousandths.read(text.replace(",", "."))) }
  }
}

// Some keypads have only a comma for the decimal point, but 1,250 could mean either thing.
fn may_be_thousands(text: Str) -> Bool {
  (whole, rest) = text.cut(',')
  rest?.size == 3 and whole != "0"
}
