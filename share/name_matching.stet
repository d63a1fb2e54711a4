// When two names count as the same, whether they're of additives, base fluids or people.
import unicode

// This leaves out what a reader can't see or wouldn't notice. A name that's pasted from a data
// sheet often has a no-break space, a typeset hyphen, a curly apostrophe or a ligature.
pub fn key(name: Str) -> Text {
  var visible = List<Char>()
  for c in name.chars {
    if c.is_space() {
      visible.push(' ')
    } else if unicode.category(c) != :control and not unicode.is_default_ignorable(c) {
      visible.push(c)
    }
  }

  // NFKC comes first, since it makes typeset marks of its own, such as the slash in ½.
  var plain = ""
  for c in unicode.nfkc(with_fractions_apart(visible)).chars { plain.add(as_typed(c)) }
  unicode.name_key(unicode.words(plain).join(" "))
}

pub fn differ(one: Str, other: Str) -> Bool { key(one) != key(other) }

// A double mark becomes two single ones, since that's what NFKC has made of a double prime.
fn as_typed(c: Char) -> Text {
  if "‘’‚‛\u{2032}\u{2035}\u{2b9}\u{2bb}\u{2bc}\u{2bd}".contains("{c}") { return "'" }
  if "\"“”„\u{201f}\u{2ba}\u{2ee}\u{301d}\u{301e}\u{301f}".contains("{c}") { return "''" }
  if unicode.category(c) == :dash_punctuation or c == '\u{2212}' { return "-" }
  if is_slash(c) { return "/" }
  "{c}"
}

fn is_slash(c: Char) -> Bool { c is '/' | '\u{2044}' | '\u{2215}' }

// 1½ is typed as 1 1/2, but NFKC would make it 11/2.
fn with_fractions_apart(chars: [Char]) -> Text {
  var text = ""
  for i, c in chars {
    if i > 0 and chars[i - 1].is_digit() and starts_with_typeset_fraction(chars[i..]) {
      text.push(' ')
    }

    text.push_char(c)
  }

  text
}

// That's one character, such as ½, or else raised digits and a slash.
fn starts_with_typeset_fraction(chars: [Char]) -> Bool {
  raised = chars.find_where(c => not "⁰¹²³⁴⁵⁶⁷⁸⁹".contains("{c}")) else return false
  if raised > 0 { is_slash(chars[raised]) } else { chars[0] is '¼'..='¾' | '⅐'..='⅟' }
}
