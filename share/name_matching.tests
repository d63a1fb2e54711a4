// These go through Unicode's own tables, so that they don't depend on which characters came to
// mind. Everything that's typeset is in its first two planes.
fn all_characters() -> List<Char> { List.filled_by(0x2_0000, n => n).filter_map(n => Char.of(n)) }

test "a character is the same as its plain form, and a name's key is as plain as it can be" {
  set_time_limit(2m)
  for c in all_characters() {
    name = "a{c}z"
    expect key(name) == key(unicode.nfkc(name)) and key(key(name)) == key(name)
  }
}

test "every curly quotation mark is the same as a straight one" {
  for c in all_characters() {
    // The others in those categories are angle marks and brackets.
    if unicode.category(c) is :initial_punctuation | :final_punctuation
        and c is '\u{2000}'..='\u{2030}' {
      expect differ("{c}", "'") != differ("{c}", "\"")
    }
  }
}

test "a typeset fraction is the same as a typed one, and is apart from a whole number before it" {
  (typeset, typed) =
    each(("½", "1/2"), ("¾", "3/4"), ("⅛", "1/8"), ("⅒", "1/10"), ("¹¹\u{2044}₁₆", "11/16"))
  expect not differ("{typeset} plug", "{typed} plug")
  expect not differ("1{each("", " ")}{typeset} plug", "1 {typed} plug")
  expect differ("1{typeset} plug", "1{typed} plug")
}
