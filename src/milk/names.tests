test "every letter is the same name in either case" {
  for code in 0..0x20000 {
    char = Char.of(u32(code)) else continue
    name = Name("{char}")
    expect Name(unicode.upper("{char}")) == name and Name(unicode.lower("{char}")) == name

    // A name that was printed or saved can be typed in again.
    expect Name("{name}") == name
  }
}

// The ways to type each letter: in either case, by any language's rules, and with its mark apart.
const letters: List<List<Text>> = [
  ["i", "I", "ı", "İ", "I\u{307}", "i\u{307}"],
  ["í", "Í", "i\u{301}", "I\u{301}", "i\u{307}\u{301}"],
  ["l", "L"],
  ["e", "E"],
  ["ė", "Ė", "e\u{307}", "E\u{307}"],
  ["ş", "Ş", "s\u{327}", "S\u{327}"],
  ["ß", "ẞ", "SS"],
  ["σ", "ς", "Σ"],
]

type Letter = Int where 0 <= it < 8

// Types each letter in the way that's picked for it.
fn typed(word: [(Letter, u8)]) -> Name {
  Name(word.map(((letter, way)) => letters[letter][way % letters[letter].size]).join(""))
}

test "a name is the same however its letters are typed" (word: List<(Letter, u8)>) {
  expect typed(word) == typed(word.map(((letter, _)) => (letter, u8(0))))
}

test "names with different letters stay apart" (
  one: List<(Letter, u8)>,
  other: List<(Letter, u8)>,
) {
  if one.map(each => each.0) != other.map(each => each.0) { expect typed(one) != typed(other) }
}
