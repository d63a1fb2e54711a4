// Two entries that people can't tell apart would split one product's tests, and could hide a
// failure. These try each way of naming something, with names that a keyboard or a paste could
// give.
import calls { Edit }
import unicode
import server/scenarios { Reply }
import ../share/materials { Name }
import ./catalog { Label }
import ./helpers/rig { Rig, on_rig }

with scenarios

const spaces = ["  ", "\t", "\n", "\u{a0}", "\u{2009}", "\u{202f}", "\u{3000}", " \u{200b} "]
const hyphens = ["\u{2010}", "\u{2011}", "\u{2013}", "\u{2212}", "\u{207b}", "\u{208b}"]
const singles = ["\u{2018}", "\u{2019}", "\u{201b}", "\u{2032}", "\u{2bc}", "\u{2b9}", "\u{ff07}"]
const doubles = ["\u{201c}", "\u{201d}", "\u{201e}", "\u{2033}", "\u{2ba}", "\u{ff02}"]
const halves = ["½", "1\u{2044}2", "¹\u{2044}₂", "1\u{2215}2"]
const invisibles = ["\u{0}", "\u{ad}", "\u{200b}", "\u{200e}", "\u{2060}", "\u{fe0f}", "\u{feff}"]

type Pick = Int where 0 <= it <= 55

type Retyping =
  | space(Pick)
  | hyphen(Pick)
  | single(Pick)
  | double(Pick)
  | half(Pick)
  | invisible(Pick, at: Pick)
  | padding(Pick)
  | capitals
  | typeset

type Retypings = List<Retyping> where it.size <= 4

const original: Name = "Café sulfite-CaCl2 d'1/2\""

fn retyped(name: Str, how: Retyping) -> Text {
  match how {
    :space(pick) => name.replace(" ", spaces[pick % spaces.size])
    :hyphen(pick) => name.replace("-", hyphens[pick % hyphens.size])
    :single(pick) => name.replace("'", singles[pick % singles.size])
    :double(pick) => name.replace("\"", doubles[pick % doubles.size])
    :half(pick) => name.replace("1/2", halves[pick % halves.size])
    :invisible(pick, at) => {
      start = name.first_bytes(at % (name.size + 1))
      "{start}{invisibles[pick % invisibles.size]}{name[start.size..]}"
    }
    :padding(pick) => "{spaces[pick % spaces.size]}{name} "
    :capitals => unicode.upper(name)
    :typeset => name.replace("é", "e\u{301}").replace("fi", "\u{fb01}").replace("2", "₂")
  }
}

// With `saved` in the catalog, this gives the name to a new entry and to an old one, of each
// kind, and returns the replies.
fn naming(rig: Rig, name: Name, saved: Name = original) -> List<Reply> {
  _ = rig.ann.send(Server.catalog.add_additive(saved, :other, :pounds_per_barrel))
  _ = rig.ann.send(Server.catalog.add_fluid(saved))
  gel = Label { name: "Gel", purpose: :viscosifier }
  [
    rig.ann.post_call(Server.catalog.add_additive(name, :other, :pounds_per_barrel)),
    rig.ann.post_call(Server.catalog.add_fluid(name)),
    rig.lead.post_call(Server.catalog.relabel_additive(rig.gel, Edit.of(gel, Label {
      ..gel,
      name,
    }))),
    rig.lead.post_call(Server.catalog.rename_fluid(rig.brine, Edit.of("KCl brine", name))),
  ]
}

// The reply is JSON, which escapes a double quote.
fn says_taken(reply: Reply, saved: Str) -> Bool {
  reply.contains("{saved.replace("\"", "\\\"")} is already in the catalog.")
}

test "a name that reads the same as another is refused, wherever it's given" (
  retypings: Retypings,
) {
  var typed: Text = original
  for how in retypings { typed = retyped(typed, how) }
  on_rig(rig => {
    for reply in naming(rig, Name.of(typed) else panic("it's short enough")) {
      expect says_taken(reply, original)
    }
  })
}

test "a name that reads differently is accepted" {
  (was, now) = each(
    ("fite", "fate"),
    ("é", "e"),
    ("Cl2", "Cl3"),
    ("é ", "é"),
    ("\"", "\u{2032}"),
    ("'", "”"),
    ("'", ""),
    ("1/2", "¼"),
  )
  name = Name.of(original.replace(was, now)) else panic("it's short enough")
  on_rig(rig => {
    expect naming(rig, name)[..2].all(reply => reply.status() == 200)
  })
}

test "curly marks, fractions and raised signs don't make a second product" {
  twins: List<(Name, Name)> = [
    ("Driller's salt", "Driller’s salt"),
    ("Mica \"fine\"", "Mica “fine”"),
    ("1/2\" nut plug", "½\u{2033} nut plug"),
    ("1 1/2\" nut plug", "1½\" nut plug"),
    ("Cl- inhibitor", "Cl⁻ inhibitor"),
  ]

  on_rig(rig => {
    for (saved, twin) in twins {
      for reply in naming(rig, twin, saved) { expect says_taken(reply, saved) }
    }

    others: List<Name> = ["1/2' nut plug", "1/4\" nut plug", "11/2\" nut plug"]
    for name in others {
      _ = rig.ann.send(Server.catalog.add_additive(name, :other, :pounds_per_barrel))
    }
  })
}
