// The names of cows, medicines and entries.

import unicode

// Names that differ only in case, in the spaces around them or in how an accent was typed are
// equal, so a dose for "Daisy" holds the milk of "daisy".
pub type Name { pub readonly key: Text }

Name is Ordered

Name is Shown {
  fn text(self) -> Text { @key }
}

pub fn Name.new(typed: Str) -> Name { Name { key: unicode.name_key(typed) } }

expect Name(" Daisy ") == Name("daisy")
expect Name("ZOË") == Name("zoe\u{308}")
expect Name("Zoë") != Name("Zoe")
expect Name("IŞIK") != Name("Işık")
