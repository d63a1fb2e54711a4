import ../../share/materials { Name }

// Twins, as an earlier release could save. Each one's id is its name.
const twins: List<Name> = ["CaCl₂", "CaCl2 ", "CaCl2"]

// What Enter chooses.
fn entered(typed: Str, chosen_ids: [Text] = []) -> Text? {
  catalog =
    twins.map(name => Additive { id: name, name, purpose: :other, unit: :pounds_per_barrel })
  offer = Offer.of(catalog, chosen_ids, typed, [])
  if offer.is_repeat { none } else { offer.additives.first()?.id }
}

test "among twins the exact spelling wins, even if another is already chosen" {
  (typed, chosen) = (each(twins), each(twins))
  expect entered(typed) == Text(typed)
  expect entered(typed, [chosen]) == if typed == chosen { none } else { Text(typed) }
}

test "with no exact spelling, the nearest twin wins, and typing it again adds no other" {
  expect entered("cacl2") == "CaCl2 " and entered("cacl₂") == "CaCl₂"
  expect entered("cacl2", [each("CaCl2 ", "CaCl2")]) is none
}
