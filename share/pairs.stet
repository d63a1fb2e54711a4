// Two additives in a base fluid, whether in a jar on the bench or as part of a planned mix.

// Amounts are exact decimals, so a pair at just the amount that was tested is always covered.
pub type Thousandths = Decimal(3)
pub type Amount = Thousandths where 0 < it <= 10_000, "Enter an amount above 0, and up to 10,000."

pub fn amount_text(amount: Thousandths) -> Text { amount.text().without_trailing_zeros() }

// The amount is in the additive's own unit.
pub data Dose { additive_id: Text, amount: Amount }

// It makes no difference which additive is first.
pub data Pair { fluid_id: Text, first: Dose, second: Dose }

pub fn Pair.swapped(self) -> Pair {
  // The untested list and its claims both use this, so only this would notice a slip here.
  claim result.fluid_id == @fluid_id and result.first == @second and result.second == @first

  Pair { fluid_id: @fluid_id, first: @second, second: @first }
}

// The same pair is always written the same way by this.
pub fn Pair.in_order(self) -> Pair {
  if @first.additive_id <= @second.additive_id { self } else { @swapped() }
}

pub fn Pair.has_same_additives(self, other: Pair) -> Bool {
  (@first.additive_id == other.first.additive_id
      and @second.additive_id == other.second.additive_id)
    or (@first.additive_id == other.second.additive_id
      and @second.additive_id == other.first.additive_id)
}

// Whether this has the same additives as `other`, and no more of either.
pub fn Pair.is_within(self, other: Pair) -> Bool {
  (@first.is_within(other.first) and @second.is_within(other.second))
    or (@first.is_within(other.second) and @second.is_within(other.first))
}

pub fn Pair.is_weaker_than(self, other: Pair) -> Bool {
  @is_within(other) and not other.is_within(self)
}

// This pair's amounts, in the order in which `other` has the same two additives.
pub fn Pair.amounts_as_in(self, other: Pair) -> (Amount, Amount) {
  if @first.additive_id == other.first.additive_id { return (@first.amount, @second.amount) }
  (@second.amount, @first.amount)
}

fn Dose.is_within(self, other: Dose) -> Bool {
  @additive_id == other.additive_id and @amount <= other.amount
}
