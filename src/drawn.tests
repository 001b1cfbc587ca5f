// Draws a whole pair of files at random, and keeps what they mean beside their text. It shares no
// code with the program, and has its own calendar.
import random { Rng }

pub type HerdSize = Int where 1 <= it <= 300
pub type LineCount = Int where 0 <= it <= 60

// A cause is "birth" or a medicine's name. Times are hours since the start of `days[1]`.
pub type Fact =
  | treated(cow: Text, cause: Text, vet: Int?)
  | waived(cow: Text)
  | milked(cows: List<Text>)
  | collected

pub data Row { id: Text, at: Int, fact: Fact }

pub data Drawn {
  periods_text: Text = "",
  journal_text: Text = "",
  periods: Map<Text, Int> = Map(),
  second_periods: Map<Text, Int> = Map(),  // Of the dry-cow medicines.
  rows: List<Row> = [],  // The entries that are left after all corrections.
  milking_minutes: List<Int> = [],  // Each milking time, in minutes since the farm's midnight.
  offset_minutes: Int = 0,
  seconds: Int,  // Every time is this far past its hour.
}

// Entries are on a grid of 6 hours, so that they often tie with each other and with a hold's end.
pub const last_entry_hour = 72
pub const longest_period = 54

const causes: List<Text> = ["birth", "pen", "pen-g", "sérum", "tube"]

pub const days: List<Text> = [
  "2028-02-26", "2028-02-27", "2028-02-28", "2028-02-29", "2028-03-01", "2028-03-02", "2028-03-03",
  "2028-03-04",
]

// Each offset from UTC, with its minutes.
const offsets: List<(Text, Int)> = [
  ("Z", 0),
  ("+00:00", 0),
  ("+01:00", 60),
  ("-03:30", -210),
  ("+13:45", 825),
  ("-11:00", -660),
]

pub fn draw(seed: u64, herd_size: HerdSize, line_count: LineCount) -> Drawn {
  var rng = random.new(seed)
  seconds = rng.below(3600)

  // Only a hold that ends on a whole minute can end at the very moment of a milking.
  var drawn = Drawn { seconds: if rng.below(2) == 0 { seconds } else { seconds.round_down(60) } }
  herd = List.filled_by(herd_size, n => ["cow{n}", "zoë_{n}", "840/{n}", "cow.{n}"][n % 4])
  drawn.periods_text = file_text(edit rng, drawn.draw_periods(edit rng))

  var lines = List<List<Text>>()
  for _ in 0..line_count { lines.push(drawn.draw_line(edit rng, herd)) }

  // A late dose for every cow makes each name on each milking line matter to the answers.
  if rng.below(2) == 0 {
    for cow in herd {
      row = Row { id: "all-{cow}", at: 6 * rng.below(3), fact: :treated(cow, "pen", none) }
      lines.push(drawn.words_of(edit rng, row))
      drawn.rows.push(row)
    }
  }

  drawn.journal_text = file_text(edit rng, lines)
  drawn
}

fn Drawn.draw_periods(edit self, edit rng: Rng) -> List<List<Text>> {
  var lines = List<List<Text>>()
  for cause in causes {
    if rng.below(5) == 0 { continue }
    @periods[cause] = draw_period(edit rng)
    var words: List<Text> = if cause == "birth" {
      ["birth"]
    } else {
      ["medicine", any_case(edit rng, cause)]
    }

    words.push(period_text(edit rng, @periods[cause]))
    if cause == "tube" or (cause == "sérum" and rng.below(2) == 0) {
      @second_periods[cause] = draw_period(edit rng)
      words += ["calving", period_text(edit rng, @second_periods[cause])]
    }

    lines.push(words)
  }

  if rng.below(3) > 0 { lines.push(@draw_milkings(edit rng)) }
  rng.shuffle(edit lines)
  lines
}

fn Drawn.draw_milkings(edit self, edit rng: Rng) -> List<Text> {
  (offset, minutes) = offsets[rng.below(offsets.size)]
  @offset_minutes = minutes
  for _ in 0..=rng.below(3) {
    // Half of them are in a minute in which holds begin and end.
    on_grid = (draw_hour(edit rng) * 60 + @seconds / 60 + minutes).floor_mod(1440)
    @milking_minutes.push_unique(if rng.below(2) == 0 { on_grid } else { rng.below(1440) })
  }

  ["milkings"] + @milking_minutes.map(minute_text) + [offset]
}

pub fn minute_text(minute: Int) -> Text {
  "{(minute / 60).zero_pad(2)}:{(minute % 60).zero_pad(2)}"
}

fn draw_period(edit rng: Rng) -> Int { 6 * rng.below(longest_period / 6 + 1) }

fn period_text(edit rng: Rng, hours: Int) -> Text {
  in_days = if hours % 24 == 0 { "{hours / 24}d" } else { "{hours / 24}d{hours % 24}h" }
  pick(edit rng, ["{hours}h", in_days])
}

// Returns lines for a periods file that list these cows, in any order and any number to a line.
pub fn herd_text(edit rng: Rng, cows: [Text]) -> Text {
  var names = cows.map(cow => any_case(edit rng, cow))
  rng.shuffle(edit names)
  var text = ""
  for index, name in names {
    text += if index == 0 or rng.below(4) == 0 { "\nherd {name}" } else { " {name}" }
  }

  text
}

// Records, corrects or cancels an entry, and returns the words that say so.
fn Drawn.draw_line(edit self, edit rng: Rng, herd: [Text]) -> List<Text> {
  var words = List<Text>()

  // This takes the first free id, so one that was canceled is soon used again.
  var number = 0
  while @rows.any(row => row.id == "e{number}") { number += 1 }
  var id = "e{number}"

  var fact = draw_fact(edit rng, herd)
  if @rows.size > 0 and rng.below(4) == 0 {
    mistaken = @rows.remove(rng.below(@rows.size))
    id = mistaken.id
    if rng.below(2) == 0 { return ["cancel", any_case(edit rng, id)] }
    words.push("correct")
    while kind_of(fact) != kind_of(mistaken.fact) { fact = draw_fact(edit rng, herd) }

    // A vet's period has to be dropped outright.
    if mistaken.fact is :treated(_, _, some(1..)) and fact is :treated(cow, cause, none) {
      fact = :treated(cow, cause, 0)
    }
  }

  row = Row { id, at: draw_hour(edit rng), fact }
  @rows.push(row)
  words + @words_of(edit rng, row)
}

pub fn draw_hour(edit rng: Rng) -> Int { 6 * rng.below(last_entry_hour / 6 + 1) }

fn draw_fact(edit rng: Rng, herd: [Text]) -> Fact {
  match rng.below(7) {
    0 => :collected
    1 | 2 => {
      // Any part of the herd, in any order, and at times with a cow named twice.
      var cows = copy herd
      rng.shuffle(edit cows)
      if rng.below(2) == 0 { cows.truncate(1 + rng.below(cows.size)) }
      if rng.below(4) == 0 { cows.insert(rng.below(cows.size), pick(edit rng, cows)) }
      :milked(cows)
    }
    // Just a few cows are treated, so that their holds overlap.
    3 | 4 => {
      cow = pick(edit rng, herd.first_items(3))
      cause = pick(edit rng, causes)
      draw_treatment(edit rng, cow, cause)
    }
    // One cow is often tubed and often calves, so that a dose has several calvings to choose from.
    else => if rng.below(3) == 0 {
      :waived(herd[0])
    } else {
      cause = pick(edit rng, ["tube", "tube", "birth"])
      draw_treatment(edit rng, herd[0], cause)
    }
  }
}

fn draw_treatment(edit rng: Rng, cow: Str, cause: Str) -> Fact {
  has_vet = cause != "birth" and rng.below(3) == 0
  :treated(cow, cause, if has_vet { draw_period(edit rng) } else { none })
}

pub fn kind_of(fact: Fact) -> Text {
  match fact {
    :treated(_, "birth", _) => "birth"
    :treated(_, _, _) => "dose"
    :waived(_) => "waiver"
    :milked(_) => "milking"
    :collected => "collection"
  }
}

fn Drawn.words_of(self, edit rng: Rng, row: Row) -> List<Text> {
  names: List<Text> = match row.fact {
    :treated(cow, "birth", _) | :waived(cow) => [cow]
    :treated(cow, medicine, _) => [cow, medicine]
    :milked(cows) => cows
    :collected => []
  }

  var words: List<Text> = [
    kind_of(row.fact),
    any_case(edit rng, row.id),
    @any_stamp(edit rng, row.at),
  ]
  for name in names { words.push(any_case(edit rng, name)) }
  if row.fact is :treated(_, _, some(vet)) { words += ["vet", period_text(edit rng, vet)] }
  words
}

// Lays the lines out in any of the ways that an editor or an export might.
fn file_text(edit rng: Rng, lines: [List<Text>]) -> Text {
  var text = pick(edit rng, ["", "", "\u{feff}"])
  for index, words in lines {
    if rng.below(5) == 0 {
      text += pick(edit rng, ["\n", " \t\r\n", "# cancel e0\n", " #\n"])
    }

    text += pick(edit rng, ["", "", " ", "\t"]) + words[0]
    for word in words[1..] { text += pick(edit rng, [" ", " ", "   ", "\t"]) + word }
    is_unfinished = index == lines.size - 1 and rng.below(2) == 0
    if not is_unfinished { text += pick(edit rng, ["\n", "\r\n", " \n"]) }
  }

  text
}

// Types the name in another case, or with its accent as a separate character.
pub fn any_case(edit rng: Rng, name: Str) -> Text {
  match rng.below(4) {
    0 => name.upper_ascii().replace("ë", "Ë").replace("é", "É")
    1 => name.replace("ë", "e\u{308}").replace("é", "e\u{301}")
    else => name
  }
}

pub fn Drawn.any_stamp(self, edit rng: Rng, hour: Int) -> Text {
  (offset, minutes) = offsets[rng.below(offsets.size)]
  clock_text(hour * 3600 + @seconds + minutes * 60) + offset
}

pub fn Drawn.utc_stamp(self, hour: Int) -> Text { clock_text(hour * 3600 + @seconds) + "Z" }

fn clock_text(seconds: Int) -> Text {
  since = seconds + 86_400
  parts = [since / 3600 % 24, since / 60 % 60, since % 60].map(part => part.zero_pad(2))
  "{days[since / 86_400]}T{parts.join(":")}"
}

pub fn pick(edit rng: Rng, choices: [Text]) -> Text { choices[rng.below(choices.size)] }
