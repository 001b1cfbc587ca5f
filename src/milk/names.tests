test "every letter is the same name in either case" {
  for code in 0..0x20000 {
    char = Char.of(u32(code)) else continue
    name = Name("{char}")
    expect Name(unicode.upper("{char}")) == name and Name(unicode.lower("{char}")) == name

    // A name that was printed or saved can be typed in again.
    expect Name("{name}") == name
  }
}

// The ways to type each letter: in either case, by any language's rules, and with its mark apart.
const letters: List<List<Text>> = [
  ["i", "I", "ı", "İ", "I\u{307}", "i\u{307}"],
  ["í", "Í", "i\u{301}", "I\u{301}", "i\u{307}\u{301}"],
  ["l", "L"],
  ["e", "E"],
  ["ė", "Ė", "e\u{307}", "E\u{307}"],
  ["ş", "Ş", "s\u{327}", "S\u{327}"],
  ["ß", "ẞ", "SS"],
  ["σ", "ς", "Σ"],
]

type Letter = Int where 0 <= it < 8

// Types each letter in the way that's picked for it.
fn spelled(word: [(Letter, u8)]) -> Text {
  word.map(((letter, way)) => letters[letter][way % letters[letter].size]).join("")
}

fn typed(word: [(Letter, u8)]) -> Name { Name(spelled(word)) }

test "a name is the same however its letters are typed" (word: List<(Letter, u8)>) {
  expect typed(word) == typed(word.map(((letter, _)) => (letter, u8(0))))
}

test "names with different letters stay apart" (
  one: List<(Letter, u8)>,
  other: List<(Letter, u8)>,
) {
  if one.map(each => each.0) != other.map(each => each.0) { expect typed(one) != typed(other) }
}

// The first and last of each run of Default_Ignorable_Code_Point, from Unicode's own list.
const invisible: List<(Int, Int)> = [
  (0xad, 0xad),
  (0x34f, 0x34f),
  (0x61c, 0x61c),
  (0x115f, 0x1160),
  (0x17b4, 0x17b5),
  (0x180b, 0x180f),
  (0x200b, 0x200f),
  (0x202a, 0x202e),
  (0x2060, 0x206f),
  (0x3164, 0x3164),
  (0xfe00, 0xfe0f),
  (0xfeff, 0xfeff),
  (0xffa0, 0xffa0),
  (0xfff0, 0xfff8),
  (0x1bca0, 0x1bca3),
  (0x1d173, 0x1d17a),
  (0xe0000, 0xe0fff),
]

test "the invisible characters, and no others, are left out of a name" {
  for code in 0..0xe1100 {
    char = Char.of(u32(code)) else continue
    is_invisible = invisible.any(((first, last)) => first <= code <= last)
    expect ("{Name("1{char}7")}" == "17") == is_invisible
  }
}

// They may come between a letter and its mark, or outside the spaces around the name.
test "a name is the same wherever invisible characters stand in it" (
  word: List<(Letter, u8)>,
  insertions: List<(u8, u8, u16)>,
) {
  var chars = " {spelled(word)} ".char_list()
  for (place, run, offset) in insertions {
    (first, last) = invisible[run % invisible.size]
    char = Char.of(u32(first + offset % (last - first + 1))) else panic("that's a character")
    chars.insert(place % (chars.size + 1), char)
  }

  expect Name(chars.map(char => "{char}").join("")) == typed(word)
}
