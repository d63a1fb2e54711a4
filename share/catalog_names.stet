// When two names in the catalog count as the same. People's names are compared in the same way.
import unicode

// This leaves out what a reader can't see or wouldn't notice. A name that's pasted from a data
// sheet often has a no-break space, a typeset hyphen or a ligature.
pub fn key(name: Str) -> Text {
  var visible = ""
  for c in name.chars {
    if c.is_space() {
      visible.push(' ')
    } else if unicode.category(c) == :dash_punctuation or c == '\u{2212}' {
      visible.push('-')
    } else if unicode.category(c) != :control and not unicode.is_default_ignorable(c) {
      visible.push_char(c)
    }
  }

  unicode.name_key(unicode.words(unicode.nfkc(visible)).join(" "))
}

pub fn differ(one: Str, other: Str) -> Bool { key(one) != key(other) }
