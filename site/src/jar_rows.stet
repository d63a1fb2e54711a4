// A jar's row, on the Untested screen or the Bench screen.
import router
import ../../share/materials { measures_of, names_of, pair_text }
import ../../src/jars { Jar }
import ./lab_barrel { to_measure }
import ./sketch { Sketch }

// This tells a row from the others, and fills in the form for recording its test.
pub fn row_id(jar: Jar) -> Text {
  "{Sketch.from_doses(jar.fluid.id, [jar.first.dose(), jar.second.dose()])}"
}

pub fn cell_text(jar: Jar, field: Str) -> Text {
  Jar { fluid, first, second, mixes } = jar
  match field {
    "additives" => names_of(first.additive, second.additive)
    "amounts" => measures_of(first, second)
    "measure" => pair_text(to_measure(first), to_measure(second))
    "fluid" => fluid.name
    "mixes" => mixes.join(" · ")
    else => panic("a jar has no such column")
  }
}

// What a row's buttons call its jar.
pub fn jar_name(jar: Jar) -> Text {
  "{names_of(jar.first.additive, jar.second.additive)} at {measures_of(jar.first, jar.second)}"
}

pub view RecordJarLink(jar: Jar, name: Str) {
  <a
    class="button small"
    aria-label="Record {name}"
    href="/tests/new?pair={row_id(jar)}&back={router.url}"
  >
    "Record"
  </a>
}
