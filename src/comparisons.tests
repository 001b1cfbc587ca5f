// Runs the command on drawn files, and compares all that it prints with the model in answers.tests.
import random
import time
import server/scenarios { CommandResult }
import ./answers
import ./drawn { Drawn, HerdSize, LineCount, any_case, draw, draw_hour, herd_text, pick }
import ./main { refuses, run }

// Runs the command on the drawn files, with the clock at that hour.
fn ask(farm: Drawn, command: Str, clock_hour: Int) -> CommandResult {
  hour_0 = time.parse(farm.utc_stamp(0)) else panic("that's a time")
  run(command, farm.periods_text, farm.journal_text, clock: hour_0 + 1h * clock_hour)
}

// Traces the whole farm, and then one dose or birth.
fn check_traces(farm: Drawn, clock_hour: Int, edit rng: random.Rng) {
  warnings = answers.warnings(farm, clock_hour)
  expect ask(farm, "trace periods journal", clock_hour) == CommandResult {
    stdout: answers.trace(farm, none),
    stderr: warnings + answers.trucks_to_come(farm, none, clock_hour),
  }

  sources = farm.rows.filter(row => row.fact is :treated(_, _, _)).map(row => row.id)
  if sources.size > 0 {
    source = pick(edit rng, sources)
    expect ask(farm, "trace periods journal --entry {any_case(edit rng, source)}", clock_hour)
      == CommandResult {
        stdout: answers.trace(farm, source),
        stderr: warnings + answers.trucks_to_come(farm, source, clock_hour),
      }
  }
}

// Asks every kind of question.
fn check_answers(farm: Drawn, seed: u64) {
  var rng = random.new(seed)
  if farm.rows.is_empty() {
    for command in ["status", "trace"] {
      expect run("{command} periods journal", farm.periods_text, farm.journal_text)
        == refuses(1, "the journal has no entries")
    }

    return
  }

  // The week ahead of the clock ends among the entries, and often at the very time of one.
  clock_hour = draw_hour(edit rng) - 168 - 6 * rng.below(2)
  check_traces(farm, clock_hour, edit rng)

  stderr = answers.warnings(farm, clock_hour)
  now = draw_hour(edit rng) + rng.below(2) * 47
  question = "status periods journal --at {farm.any_stamp(edit rng, now)}"
  cows = answers.cows(farm)
  herd = cows.map(cow => answers.status(farm, cow, now)).join("")
  expect ask(farm, question, clock_hour) == CommandResult { stdout: herd, stderr }

  if cows.size > 0 {
    cow = pick(edit rng, cows)
    expect ask(farm, "{question} --cow {any_case(edit rng, cow)}", clock_hour)
      == CommandResult { stdout: answers.status(farm, cow, now), stderr }
  }

  // By now, some of the trucks have come.
  check_traces(farm, draw_hour(edit rng), edit rng)
}

test "drawn files get the model's answers" (seed: u64, cows: HerdSize, lines: LineCount)
    with scenarios {
  check_answers(draw(seed, cows, lines), seed)
}

test "a bad line anywhere in a drawn journal gives no answer" (seed: u64, lines: LineCount)
    with scenarios {
  var rng = random.new(seed)
  farm = draw(seed, 20, lines)
  var damaged = farm.journal_text.lines().map(line => Text(line))
  index = rng.below(damaged.size + 1)
  damaged.insert(index, "milking bad {farm.utc_stamp(0)} cow0 cow4,cow8")
  problem = "'cow4,cow8' isn't a name, which has only letters, digits and - _ . /"
  for command in ["status", "trace"] {
    expect run("{command} periods journal", farm.periods_text, damaged.join("\n"))
      == refuses(1, "journal:{index + 1}: {problem}")
  }
}

// Generated sizes lean toward small ones, so these make sure of busy journals and long lines.
test "full journals get the model's answers" with scenarios {
  seed = u64(each(0..12))
  check_answers(draw(seed, each(2, 300), 60), seed)
}

test "full journals reach every way that a dose can end" {
  var printed = ""
  for seed in 0..12 { printed += answers.trace(draw(u64(seed), 2, 60), none) }
  expect printed.contains(
    each(
      "(tube) until 2028",
      ", after birth ",
      ", after waiver ",
      ", vet's period)",
      "until her calving is entered",
      "until its period is known",
    )
  )
}

// A later hold seldom begins between a cow's HELD time and her milking, so this asks at many times.
test "a held cow's milking is the model's, even when a later hold moves it" with scenarios {
  var moved = 0
  for seed in 0..40 {
    farm = draw(u64(seed), 3, 20)
    cows = answers.cows(farm)
    for now in 0..=72 by 12 {
      expected = cows.map(cow => answers.status(farm, cow, now)).join("")
      question = "status periods journal --at {farm.utc_stamp(now)}"
      expect run(question, farm.periods_text, farm.journal_text).stdout == expected

      so_far = Drawn { ..farm, rows: farm.rows.filter(row => row.at <= now) }
      moved += cows.count(cow => {
        lines = answers.status(farm, cow, now).lines().map(line => Text(line))
        before = answers.status(so_far, cow, now).lines().map(line => Text(line))
        lines[0] == before[0] and lines.last() != before.last() and "{lines}".contains("back in")
      })
    }
  }

  expect moved > 0
}

// Lists every cow that the drawn journal names, and then leaves some of them out.
fn check_herd(farm: Drawn, seed: u64) {
  var rng = random.new(seed)
  var cows = answers.cows(farm)
  whole = herd_text(edit rng, cows + ["sold"])
  check_answers(Drawn { ..farm, periods_text: farm.periods_text + whole }, seed)
  if cows.is_empty() { return }

  rng.shuffle(edit cows)
  herd = cows[1 + rng.below(cows.size)..] + ["sold"]
  periods = farm.periods_text + herd_text(edit rng, herd)
  stopped = CommandResult { exit_code: 1, stderr: answers.unlisted(farm, herd) }
  for question in [
    "trace periods journal",
    "trace periods journal --entry e0",
    "status periods journal",
    "status periods journal --cow {pick(edit rng, herd)} --at {farm.utc_stamp(-1)}",
  ] {
    expect run(question, periods, farm.journal_text) == stopped
  }
}

test "a herd list changes no answer, or else stops them all" (
  seed: u64,
  cows: HerdSize,
  lines: LineCount,
) with scenarios {
  check_herd(draw(seed, cows, lines), seed)
}

test "full journals are checked against the herd" with scenarios {
  seed = u64(each(0..6))
  check_herd(draw(seed, each(3, 300), 60), seed)
}
