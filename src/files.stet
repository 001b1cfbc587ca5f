// Reads the command's two files, the periods and the journal. README.md describes them.
//
// A line that can't be understood fails the whole file, since skipping a dose would clear a cow.

import time
import unicode
import ./milk/milk { Entry, Event, Farm, Name, Period, PeriodKey, Refusal, Schedule, Time }

pub data BadLine { number: Int, message: Text }

// What the periods file gives besides periods. Each is none if the file has no line for it.
pub data Setup { herd: Set<Name>?, schedule: Schedule? }

type Problem =
  | expected(layout: Text)
  | bad_name(Text)
  | bad_time(Text)
  | bad_period(Text)
  | bad_milking_time(Text)
  | bad_offset(Text)
  | repeated_period
  | repeated_cow(Name)
  | repeated_schedule
  | repeated_milking_time(Text)
  | vet_period_left_out(id: Name)
  | stray_line_break

Problem is Shown {
  fn text(self) -> Text {
    match self {
      :expected(layout) => "expected {layout}"
      :bad_name(word) => "'{word}' isn't a name, which has only letters, digits and - _ . /"
      :bad_time(word) => "'{word}' isn't a time such as 2027-01-06T05:30:00+01:00"
      :bad_period(word) => "'{word}' isn't a period such as 96h or 4d, of 0 to 10,000 years"
      :bad_milking_time(word) => "'{word}' isn't a time of day from 00:00 to 23:59"
      :bad_offset(word) => "'{word}' isn't an offset from UTC such as +01:00 or Z"
      :repeated_period => "an earlier line already gives this period"
      :repeated_cow(cow) => "{cow} is already in the herd"
      :repeated_schedule => "an earlier line already gives the milking times"
      :repeated_milking_time(word) => "{word} is already a milking time"
      :vet_period_left_out(id) =>
        "dose {id} has a vet's period, so repeat the period or write 'vet 0'"
      :stray_line_break => "lines have to end in LF or CR LF"
    }
  }
}

// Gives the farm its periods, and returns the rest of what the file says.
pub fn read_periods(text: Str, edit farm: Farm) -> Setup fails BadLine {
  var herd = Set<Name>(), schedule: Schedule? = none
  each_line(text, words => match words {
    ["birth", period] => add_period(edit farm, :birth, period)
    ["medicine", medicine, period] => add_period(edit farm, :dose(parse_name(medicine)), period)
    ["medicine", medicine, first, "calving", second] => {
      add_period(edit farm, :dose(parse_name(medicine)), first)
      add_period(edit farm, :calving(parse_name(medicine)), second)
    }
    ["medicine", _, _, "calving", ..] =>
      fail Problem.expected("'medicine NAME PERIOD calving PERIOD'")
    ["herd", _, ..] => add_cows(edit herd, words[1..])
    ["milkings", ..] => {
      if schedule is not none { fail Problem.repeated_schedule }
      schedule = parse_schedule(words[1..])
    }
    else => fail Problem.expected(
      "'birth PERIOD' or 'medicine NAME PERIOD' or 'herd COW...' or 'milkings HH:MM... OFFSET'"
    )
  })

  Setup { herd: if herd.is_empty() { none } else { herd }, schedule }
}

fn add_period(edit farm: Farm, key: PeriodKey, period: Str) {
  // If the later line simply won, a forgotten duplicate could shorten a hold.
  if farm.periods.has(key) { fail Problem.repeated_period }
  farm.set_period(key, parse_period(period))
}

fn add_cows(edit herd: Set<Name>, words: [Str]) {
  for word in words {
    // A repeat may be two cows whose names count as one.
    cow = parse_name(word)
    if not herd.add(cow) { fail Problem.repeated_cow(cow) }
  }
}

fn parse_schedule(words: [Str]) -> Schedule {
  if words.size < 2 { fail Problem.expected("'milkings HH:MM... OFFSET'") }

  var times = List<time.TimeOfDay>()
  for word in words[..words.size - 1] {
    milking_time = parse_milking_time(word)
    if times.has(milking_time) { fail Problem.repeated_milking_time(word) }
    times.push(milking_time)
  }

  Schedule { times, offset: parse_offset(words[words.size - 1]) }
}

fn parse_milking_time(word: Str) -> time.TimeOfDay {
  // The parser would accept seconds too.
  if word.size != "HH:MM".size { fail Problem.bad_milking_time(word) }
  time.TimeOfDay.parse(word) else fail Problem.bad_milking_time(word)
}

// Reads the word as the end of a time, so that it has just the forms that the journal allows.
fn parse_offset(word: Str) -> time.Offset {
  // The seconds already have a fraction, but a digit would pass for more of it.
  if word[0].is_digit() { fail Problem.bad_offset(word) }
  (_, offset) = time.Timestamp.parse_zoned("2000-01-01T00:00:00.0{word}") catch _ {
    fail Problem.bad_offset(word)
  }

  offset
}

pub fn read_journal(text: Str, edit farm: Farm) fails BadLine {
  each_line(text, words => apply_line(words, edit farm))
}

fn apply_line(words: [Str], edit farm: Farm) {
  // A dose with a vet's period is changed only by a line that cancels it, or that gives a period.
  claim every id, was in (old farm).entries {
    if was.event is :dose(_, _, some(vet)) and vet > 0h and farm.entries.get(id) != was {
      words is ["cancel", _] | ["correct", "dose", _, _, _, _, "vet", _]
    }
  }

  match words {
    ["cancel", id] => farm.cancel(parse_name(id))
    ["cancel", ..] => fail Problem.expected("'cancel ID'")
    ["correct", ..] => {
      (id, entry) = parse_entry(words[1..])

      // A correction replaces the whole entry, so one that forgot the period would clear her early.
      if entry.event is :dose(_, _, none)
          and farm.entries.get(id) is some(was)
          and was.event is :dose(_, _, some(vet))
          and vet > 0h {
        fail Problem.vet_period_left_out(id)
      }

      farm.correct(id, entry)
    }
    else => {
      (id, entry) = parse_entry(words)
      farm.record(id, entry)
    }
  }
}

// Passes on the words of each line that isn't blank or a comment.
fn each_line(text: Str, handle: fn([Str]) fails Problem | Refusal) fails BadLine {
  for index, line in text.lines() {
    {
      // An editor may show what follows such a break as an entry on a line of its own, while here
      // it would be part of a comment, or more cows in a milking.
      if line.has('\r') or line.trim().chars.any(is_rare_line_break) {
        fail Problem.stray_line_break
      }

      words = line.words().list()
      if words.first() is some(first) and not first.starts_with("#") { handle(words) }
    } catch problem {
      fail BadLine { number: index + 1, message: "{problem}" }
    }
  }
}

fn is_rare_line_break(char: Char) -> Bool {
  char is '\u{b}' | '\u{c}' | '\u{85}' | '\u{2028}' | '\u{2029}'
}

fn parse_entry(words: [Str]) -> (Name, Entry) {
  // However long a milking's line is, each cow on it is in the entry, and no other is.
  claim if succeeds and words[0] == "milking" {
    result.1.event is :milking(cows) and every cow: Name {
      cows.has(cow) == any word in words[3..] { Name(word) == cow }
    }
  }

  event: Event = match words {
    ["dose", _, _, cow, medicine] => :dose(parse_name(cow), parse_name(medicine), none)
    ["dose", _, _, cow, medicine, "vet", period] =>
      :dose(parse_name(cow), parse_name(medicine), parse_period(period))
    ["dose", _, _, _, _, "vet", ..] =>
      fail Problem.expected("'dose ID TIME COW MEDICINE vet PERIOD'")
    ["dose", ..] => fail Problem.expected("'dose ID TIME COW MEDICINE'")
    ["birth", _, _, cow] => :birth(parse_name(cow))
    ["birth", ..] => fail Problem.expected("'birth ID TIME COW'")
    ["waiver", _, _, cow] => :waiver(parse_name(cow))
    ["waiver", ..] => fail Problem.expected("'waiver ID TIME COW'")
    ["milking", _, _, _, ..] => :milking(parse_cows(words[3..]))
    ["milking", ..] => fail Problem.expected("'milking ID TIME COW...'")
    ["collection", _, _] => :collection
    ["collection", ..] => fail Problem.expected("'collection ID TIME'")
    else => fail Problem.expected("a dose, birth, waiver, milking or collection")
  }

  (parse_name(words[1]), Entry { at: parse_time(words[2]), event })
}

fn parse_cows(words: [Str]) -> Set<Name> {
  var cows = Set<Name>()
  for word in words { cows.add(parse_name(word)) }
  cows
}

// Other marks are refused so that "daisy,bella" can't pass for one cow who has no holds.
fn parse_name(word: Str) -> Name {
  claim if succeeds { result == Name(word) }

  if not word.chars.all(is_name_char) { fail Problem.bad_name(word) }
  Name(word)
}

// Accepts the letters, accents and digits of any script, and a few marks that ear tags use.
fn is_name_char(char: Char) -> Bool {
  if char is 'a'..='z' | 'A'..='Z' | '0'..='9' | '-' | '_' | '.' | '/' { return true }
  is_visible =
    unicode.is_printable(char) and not char.is_space() and not unicode.is_default_ignorable(char)
  is_visible and not unicode.is_punctuation_or_symbol(char)
}

fn parse_time(word: Str) -> Time {
  moment = time.parse(word) else fail Problem.bad_time(word)
  Time.of(moment) else fail Problem.bad_time(word)
}

// Only hours and days are accepted, since "6m" could mean six milkings or months, and not minutes.
fn parse_period(word: Str) -> Period {
  is_hours_or_days = word.bytes.all(byte => byte is '0'..='9' | '.' | 'd' | 'h')
  if is_hours_or_days
      and time.parse_duration(word) is some(length)
      and Period.of(length) is some(period) {
    return period
  }

  fail Problem.bad_period(word)
}
