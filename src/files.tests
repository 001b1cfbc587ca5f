import ./drawn { LineCount, draw }
import ./milk/samples { birth, collection, daily, dose, hours, milking, waiver }

fn periods(text: Str) -> Map<PeriodKey, Period> {
  var farm = Farm()
  _ = read_periods(text, edit farm)
  farm.periods
}

fn herd_in(text: Str) -> Set<Name>? {
  var farm = Farm()
  read_periods(text, edit farm).herd
}

fn schedule_in(text: Str) -> Schedule? {
  var farm = Farm()
  read_periods(text, edit farm).schedule
}

fn journal(text: Str) -> Map<Name, Entry> {
  var farm = Farm()
  read_journal(text, edit farm)
  farm.entries
}

fn journal_error(text: Str) -> Text {
  _ = journal(text) catch bad { return "{bad.number}: {bad.message}" }
  "none"
}

test "periods are in hours or days" {
  read = periods(
    "\u{feff}# From the labels\r\nbirth 4d\r\n\r\n  medicine\tPen-G  1d12h\nmedicine salve 0h"
  )
  expect read.size == 3
  expect read[:birth] == hours(96)
  expect read[:dose(Name("pen-g"))] == hours(36)
  expect read[:dose(Name("salve"))] == hours(0)
}

test "a period can have a decimal point, or be a bare 0" {
  (period, length) = each(("4.5d", 108h), ("1.200h", 72m), ("0", 0h))
  expect periods("birth {period}")[:birth] == length
}

test "a period that's unclear, negative or too long is refused" {
  period = each("4", "6m", "-1h", "h", "4 d", "4days", "3652426d", "99999999999999999999d", "")
  expect periods("\nbirth {period}") fails BadLine { number: 2, .. }
}

test "a medicine can't have two periods" {
  expect periods("medicine a 9d\nmedicine A 1d") fails BadLine {
    number: 2,
    message: "an earlier line already gives this period",
  }
}

test "a dry-cow medicine has a second period, and either may be 0" {
  read = periods("medicine Cepravin 58d calving 96h\nmedicine calving 0 calving 0")
  expect read == Map.of_pairs([
    (PeriodKey.dose(Name("cepravin")), hours(58 * 24)),
    (PeriodKey.calving(Name("cepravin")), hours(96)),
    (PeriodKey.dose(Name("calving")), hours(0)),
    (PeriodKey.calving(Name("calving")), hours(0)),
  ])
}

test "a dry-cow medicine still has one line at most" {
  first = each("medicine a 9d", "medicine a 9d calving 1d")
  second = each("medicine A 9d", "medicine A 9d calving 1d")
  expect periods("{first}\n{second}") fails BadLine {
    number: 2,
    message: "an earlier line already gives this period",
  }
}

test "any other form of a dry-cow medicine's line is refused" {
  line = each(
    "medicine a 58d calving",
    "medicine a calving 96h",
    "medicine a calving 96h 58d",
    "medicine a 58d 96h",
    "medicine a 58d birth 96h",
    "medicine a 58d Calving 96h",
    "medicine a 58d calving 96",
    "medicine a 58d calving 6m",
    "medicine a 58 calving 96h",
    "medicine a 58d calving 96h calving 1d",
    "birth 2d calving 96h",
  )
  expect periods("\n{line}") fails BadLine { number: 2, .. }
}

test "the herd is all of its lines together" {
  expect herd_in("birth 4d\n# herd daisy") is none
  expect herd_in("herd Daisy 17\nbirth 4d\nherd herd")
    == Set.of([Name("daisy"), Name("17"), Name("herd")])
}

test "a herd's line needs a cow, and no cow can be listed twice" {
  (line, message) = each(
    (
      "herd",
      "expected 'birth PERIOD' or 'medicine NAME PERIOD' or 'herd COW...' or 'milkings HH:MM... OFFSET'",
    ),
    ("herd bella DAISY", "daisy is already in the herd"),
    ("herd Sıla Sila", "sila is already in the herd"),
    (
      "herd bella,clover",
      "'bella,clover' isn't a name, which has only letters, digits and - _ . /",
    ),
  )
  expect herd_in("herd daisy\n{line}") fails bad and bad == BadLine { number: 2, message }
}

test "the milking times are one line, with one or more times and then the offset" {
  expect schedule_in("birth 4d\n# milkings 05:30 Z") is none
  expect schedule_in("milkings 05:30 Z") == daily("05:30")
  expect schedule_in("birth 4d\nmilkings 23:59 00:00 -03:30") == daily("23:59 00:00", -210)
}

test "any other form of the milking times is refused" {
  (rest, message) = each(
    ("", "expected 'milkings HH:MM... OFFSET'"),
    ("05:30", "expected 'milkings HH:MM... OFFSET'"),
    ("+01:00", "expected 'milkings HH:MM... OFFSET'"),
    ("+01:00 05:30", "'+01:00' isn't a time of day from 00:00 to 23:59"),
    ("05:30 Z Z", "'Z' isn't a time of day from 00:00 to 23:59"),
    ("05:30 16:30 05:30 Z", "05:30 is already a milking time"),
  )
  expect schedule_in("\nmilkings {rest}") fails bad and bad == BadLine { number: 2, message }
}

test "a milking time is just HH:MM" {
  word = each("5:30", "05:3", "0530", "05.30", "+5:30", "24:00", "05:60", "05:30:00", "05:30Z")
  expect schedule_in("milkings 16:30 {word} Z") fails bad
    and bad.message == "'{word}' isn't a time of day from 00:00 to 23:59"
}

test "the offset is written as in the journal's times" {
  (word, minutes) = each(("z", 0), ("-00:00", 0), ("+01", 60), ("-0330", -210), ("+23:59", 1439))
  expect schedule_in("milkings 12:00 {word}") == daily("12:00", minutes)
  expect journal("collection c1 2027-01-01T12:00:00{word}")[Name("c1")].at
    == collection(12).at - 1m * minutes
}

test "any other offset is refused" {
  word = each("01:00", "+1:00", "+24:00", "+01:60", "+01:00:00", "UTC", "+", "5Z", ".5Z", "é")
  expect schedule_in("milkings 05:30 {word}") fails bad
    and bad.message == "'{word}' isn't an offset from UTC such as +01:00 or Z"
}

test "each kind of entry is read, with any offset from UTC" {
  text = """
    dose d1 2027-01-01T01:00:00Z Daisy Pen-G
    birth b1 2027-01-01T15:00:00+13:00 Zoë
    milking m1 2026-12-31T22:00:00-05:00 daisy गौरी DAISY 840/17
    collection c1 2027-01-01T04:00:00Z
    waiver w1 2027-01-01T05:00:00Z Daisy
    """
  expect journal(text) == Map.of_pairs([
    (Name("d1"), dose(1, "daisy", "pen-g")),
    (Name("b1"), birth(2, "zoë")),
    (Name("m1"), milking(3, "daisy गौरी 840/17")),
    (Name("c1"), collection(4)),
    (Name("w1"), waiver(5, "daisy")),
  ])
}

test "later lines correct and cancel earlier ones" {
  text = """
    dose d1 2027-01-01T01:00:00Z daisy pen
    collection c1 2027-01-01T04:00:00Z
    correct dose d1 2027-01-01T02:00:00Z bella pen
    cancel c1
    """
  expect journal(text) == Map.of_pairs([(Name("d1"), dose(2, "bella", "pen"))])
}

const noon = "2027-01-01T12:00:00Z"

test "a correction can add, change or drop a vet's period" {
  endings: List<(Str, Int?)> = [("", none), ("vet 1d12h", 36), ("vet 0", 0)]
  (first, _) = endings[each(0..3)]
  (second, vet) = endings[each(0..3)]
  text = "dose d1 {noon} vet vet {first}\ncorrect dose d1 {noon} vet vet {second}"
  if first == "vet 1d12h" and second == "" {
    expect journal(text) fails BadLine { number: 2, .. }
  } else {
    expect journal(text) == Map.of_pairs([(Name("d1"), dose(12, "vet", "vet", vet))])
  }
}

test "a dose with a vet's period that's corrected to another kind is refused for that" {
  expect journal_error("dose d1 {noon} daisy pen vet 14d\ncorrect birth d1 {noon} daisy")
    == "2: entry d1 is a dose, so it can't be corrected to a birth"
}

type DoseId = d1 | d2
type VetHours = Int where 0 <= it <= 2

// Each step enters its dose if that isn't there, and otherwise cancels or corrects it.
data DoseStep { id: DoseId, cancels: Bool, cow: u8, medicine: u8, vet: VetHours? }

test "a correction is refused just when it's silent on a vet's period" (steps: List<DoseStep>) {
  var lines = List<Text>(), standing = Map<DoseId, Int?>()
  for step in steps {
    id = step.id.name
    ending = if step.vet is some(count) { "vet {count}h" } else { "" }
    line = "dose {id} {noon} cow{step.cow} medicine{step.medicine} {ending}"
    if standing.has(step.id) and step.cancels {
      lines.push("cancel {id}")
      standing.swap_remove(step.id)
    } else if standing.get(step.id) is some(some(1..=2)) and step.vet is none {
      expect journal_error((lines + ["correct {line}"]).join("\n"))
        == "{lines.size + 1}: dose {id} has a vet's period, so repeat the period or write 'vet 0'"
    } else {
      lines.push(if standing.has(step.id) { "correct {line}" } else { line })
      standing[step.id] = step.vet
    }
  }

  read = journal(lines.join("\n"))
  expect read.size == standing.size
  for id, vet in standing {
    expect read[Name(id.name)].event is :dose(_, _, period) and period == vet.map(hours)
  }
}

test "any other form of a vet's period is refused" {
  (line, message) = each(
    ("dose d1 {noon} a b vet", "expected 'dose ID TIME COW MEDICINE vet PERIOD'"),
    ("dose d1 {noon} a b vet 7d vet 8d", "expected 'dose ID TIME COW MEDICINE vet PERIOD'"),
    ("dose d1 {noon} a b 7d", "expected 'dose ID TIME COW MEDICINE'"),
    ("dose d1 {noon} a b Vet 7d", "expected 'dose ID TIME COW MEDICINE'"),
    ("dose d1 {noon} a vet 7d", "expected 'dose ID TIME COW MEDICINE'"),
    ("dose d1 {noon} a b vet 7", "'7' isn't a period such as 96h or 4d, of 0 to 10,000 years"),
    ("birth b1 {noon} a vet 7d", "expected 'birth ID TIME COW'"),
  )
  expect journal_error(line) == "1: {message}"
}

test "a mistake is reported with its line" {
  expect journal_error("#\ndoze d1 {noon} a b")
    == "2: expected a dose, birth, waiver, milking or collection"
  expect journal_error("correct") == "1: expected a dose, birth, waiver, milking or collection"
  expect journal_error("dose d1 {noon} a b c") == "1: expected 'dose ID TIME COW MEDICINE'"
  expect journal_error("birth b1 {noon} a b") == "1: expected 'birth ID TIME COW'"
  expect journal_error("waiver w1 {noon}") == "1: expected 'waiver ID TIME COW'"
  expect journal_error("waiver w1 {noon} a b") == "1: expected 'waiver ID TIME COW'"
  expect journal_error("milking m1 {noon}") == "1: expected 'milking ID TIME COW...'"
  expect journal_error("collection {noon}") == "1: expected 'collection ID TIME'"
  expect journal_error("cancel a b") == "1: expected 'cancel ID'"
  expect journal_error("cancel d1") == "1: there's no entry d1"
  expect journal_error("correct collection c1 {noon}") == "1: there's no entry c1"
  expect journal_error("collection c1 {noon}\nbirth C1 {noon} a")
    == "2: there's already an entry c1"
  expect journal_error("# Old Mac\rbirth b1 {noon} a") == "1: lines have to end in LF or CR LF"
}

test "a comment can't hide an entry behind another kind of line break" {
  break_mark = each("\u{b}", "\u{c}", "\u{85}", "\u{2028}", "\u{2029}")
  expect journal_error("# From the vet{break_mark}dose d1 {noon} daisy pen")
    == "1: lines have to end in LF or CR LF"
}

test "a form feed can't turn a cancellation into two more cows" {
  expect journal_error("collection c1 {noon}\nmilking m1 {noon} daisy\u{c}cancel c1")
    == "2: lines have to end in LF or CR LF"
}

test "no two lines are read as one, whatever breaks them" (seed: u64, count: LineCount) {
  text = draw(seed, 3, count).journal_text
  lines = text.lines().filter(line => not line.is_blank())
  for index in 1..lines.size {
    for break_mark in ["\r", "\u{b}", "\u{c}", "\u{85}", "\u{2028}", "\u{2029}"] {
      joined = lines[..index].join("\n") + break_mark + lines[index]
      expect journal_error(joined).starts_with("{index}: ")
    }
  }
}

test "a time needs a real date and an offset" {
  at = each("2027-01-01", "2027-01-01T12:00:00", "2027-02-29T12:00:00Z")
  expect journal_error("collection c1 {at}")
    == "1: '{at}' isn't a time such as 2027-01-06T05:30:00+01:00"
}

test "a stray mark can't turn a cow into another" {
  cows = each("daisy,bella", "daisy;", "daisy\u{a0}bella", "daisy\u{200b}", "#daisy")
  expect journal_error("milking m1 {noon} {cows}")
    == "1: '{cows}' isn't a name, which has only letters, digits and - _ . /"
}

test "a damaged journal is read or refused, without a panic" (position: u8, byte: u8?) {
  var bytes =
    copy "dose d {noon} a b\nmilking m {noon} a\ncorrect milking m {noon} b\ncancel d".bytes
  index = position % bytes.size
  if byte is some(new) { bytes[index] = new } else { bytes.truncate(index) }
  _ = journal_error(bytes.utf8_lossy())
}
