// What a field that chooses additives lists for what's been typed, and what Enter then does.
import text_search
import unicode
import ../../share/materials { Additive }
import ../../share/name_matching { differ }

// Enter chooses the first of the `additives`, unless what's typed names one that's already chosen.
pub data Offer { additives: List<Additive>, is_repeat: Bool }

// `matches` are what the field's own search has found in the `catalog`.
pub fn Offer.of(catalog: [Additive], chosen_ids: [Text], typed: Str, matches: [Additive]) -> Offer {
  spec entered = if result.is_repeat { none } else { result.additives.first() }

  // A whole name never chooses another additive, nor an exact spelling its twin.
  claim if entered is some(additive) {
    every other in catalog {
      (differ(other.name, typed) or not differ(additive.name, typed))
        and (other.name != typed or additive.name == typed)
    }
  }

  // It chooses nothing only if an additive of that name has been chosen already.
  claim if entered is none and any it in catalog { not differ(it.name, typed) } {
    any it in catalog { not differ(it.name, typed) and chosen_ids.has(it.id) }
  }

  // An earlier release may have saved twins. The nearest spelling wins, and between equals, one
  // that's already chosen.
  named = catalog
    .filter(it => not differ(it.name, typed))
    .sorted_by(
      it => (
        it.name != typed,
        not text_search.equals_no_case(unicode.trim(it.name), unicode.trim(typed)),
        not chosen_ids.has(it.id),
      )
    )

  listed = named + matches.filter(it => not named.has(it))
  Offer {
    additives: listed.filter(it => not chosen_ids.has(it.id)),
    is_repeat: named.first() is some(meant) and chosen_ids.has(meant.id),
  }
}
