// The names of cows, medicines and entries.

import unicode

// Names that differ only in case, in the spaces around them, in how an accent was typed or in
// invisible characters are equal, so a dose for "Daisy" holds the milk of "daisy".
pub type Name { pub readonly key: Text }

Name is Ordered

Name is Shown {
  fn text(self) -> Text { @key }
}

pub fn Name.new(typed: Str) -> Name {
  // Invisible characters go first, since one could part a letter from its accent, or hide a space.
  key = if typed.is_ascii() { unicode.name_key(typed) } else { unicode.name_key(visible(typed)) }
  Name { key: if key.is_ascii() { key } else { with_plain_i(key) } }
}

// Leaves out the characters that Unicode calls default ignorable, such as a zero-width space.
fn visible(typed: Str) -> Text {
  var shown = ""
  for char in typed.chars {
    if not unicode.is_default_ignorable(char) { shown.push_char(char) }
  }

  shown
}

// Turkish pairs I with ı and İ with i, while other languages pair I with i. So case is only sure to
// be ignored if all four count as one letter. In a key, İ is an i followed by a dot above.
fn with_plain_i(key: Str) -> Text {
  var plain = ""
  for char in unicode.nfd(key).chars {
    if char == '\u{307}' and plain.ends_with("i") { continue }
    plain.push_char(if char == 'ı' { 'i' } else { char })
  }

  unicode.nfc(plain)
}

expect Name(" Daisy ") == Name("daisy")
expect Name("ZOË") == Name("zoe\u{308}")
expect Name("Zoë") != Name("Zoe")
expect Name("IŞIK") == Name("Işık")
