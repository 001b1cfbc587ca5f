// These tests run the real main on a simulated machine.
import time
import server/scenarios { CommandResult, move_clock, run_command, write_file }
import ./cases/sample_files { pen_48h_periods, two_held_journal }

const periods = pen_48h_periods
const journal = two_held_journal

fn with_files(scene: fn()) {
  scenarios.run(main, autostart: false, files: [("periods", periods), ("journal", journal)], scene)
}

// What the clock reads, unless a case gives another time. Some cases have entries that are later.
pub const today = Moment.from_seconds(1_799_193_600)  // 2027-01-06T00:00:00Z

// Runs the command on a new machine, whose only files are "periods" and "journal".
pub fn run(
  command: Str,
  periods_text: [u8],
  entries: [u8],
  clock: Moment = today,
) -> CommandResult {
  var result = CommandResult {}
  scenarios.run(
    main,
    autostart: false,
    files: [("periods", periods_text), ("journal", entries)],
    () => {
      // The simulated clock goes by whole milliseconds, so this puts it in the right one.
      move_clock(Duration.from_ms(clock.ms() - Clock.now().ms()))
      result = run_command(command)
    },
  )

  result
}

pub fn prints(text: Str) -> CommandResult { CommandResult { stdout: "{text}\n" } }

pub fn refuses(exit_code: u8, message: Str) -> CommandResult {
  CommandResult { exit_code, stderr: "milk: {message}\n" }
}

test "status says when each cow is clear, and why" with scenarios {
  expected = """
    bella: HELD until 2027-01-05T00:00:00Z, by birth b1
      birth b1 from 2027-01-01T00:00:00Z until 2027-01-05T00:00:00Z
      dose d1 (pen) from 2027-01-02T12:00:00Z until 2027-01-04T12:00:00Z
    clover: HELD until its period is known, by dose d2 (mystery)
      dose d2 (mystery) from 2027-01-02T11:00:00Z until its period is known
    daisy: clear
    """
  with_files(() => {
    expect run_command("status periods journal --at 2027-01-03T00:00:00Z") == prints(expected)
  })
}

test "status answers for one cow, but not for a name that it's never seen" with scenarios {
  with_files(() => {
    expect run_command("status periods journal --cow BELLA --at 2027-01-05T00:00:00Z")
      == prints("bella: clear, after birth b1 from 2027-01-01T00:00:00Z until 2027-01-05T00:00:00Z")
    expect run_command("status periods journal --cow bela")
      == refuses(1, "no entry names the cow bela")
  })
}

test "status is for now, unless a time is given" with scenarios {
  with_files(() => {
    now = Clock.now()
    write_file("journal", "birth b1 {now - 95h} bella\nbirth b2 {now - 97h} daisy")
    lines = run_command("status periods journal").stdout.lines().map(line => Text(line))
    expect lines[0].starts_with("bella: HELD") and lines[2].starts_with("daisy: clear")
  })
}

test "a hold that outlasts the calendar isn't shown as ending sooner" with scenarios {
  with_files(() => {
    write_file("journal", "birth b1 9999-12-31T00:00:00Z bella")
    expect run_command("status periods journal --at 9999-12-31T12:00:00Z").stdout
      .starts_with("bella: HELD until after the year 9999, by birth b1\n")
  })
}

test "a bad file gives no answer" with scenarios {
  with_files(() => {
    write_file("bad", "\ncancel d9\n")
    expect run_command("status periods bad") == refuses(1, "bad:2: there's no entry d9")
    layouts =
      "'birth PERIOD' or 'medicine NAME PERIOD' or 'herd COW...' or 'milkings HH:MM... OFFSET'"
    expect run_command("status journal periods") == refuses(1, "journal:1: expected {layouts}")
    expect run_command("status periods gone") == refuses(2, "\"gone\": no such file or folder")
    write_file("latin1", concat(["birth b1 2027-01-01T00:00:00Z zo", [0xeb]]))
    expect run_command("status periods latin1") == refuses(2, "\"latin1\": it isn't UTF-8 text")
    expect run_command("status periods journal --at noon").exit_code == 2
  })
}

test "a journal in which no entry stands gives no answer, whatever is asked" with scenarios {
  entries =
    each("", "# Exported on January 2\n\ndose d1 2027-01-01T07:00:00Z daisy pen\ncancel d1\n")
  command = each(
    "trace periods journal",
    "trace periods journal --entry d1",
    "status periods journal",
    "status periods journal --at 2027-01-02T06:00:00Z",
    "status periods journal --cow daisy",
  )
  check_case("medicine pen 4d\n", entries, command, refuses(1, "the journal has no entries"))
}

test "a bad line is reported in place of an empty journal" with scenarios {
  (periods_text, entries, message) = each(
    ("birth 4d\nbirth 2d\n", "", "periods:2: an earlier line already gives this period"),
    ("birth 4d\n", "cancel d1\n", "journal:1: there's no entry d1"),
  )
  command = each("status periods journal", "trace periods journal")
  check_case(periods_text, entries, command, refuses(1, message))
}

test "a lone collection is enough for an answer" with scenarios {
  (command, stdout) = each(("status", ""), ("trace", "0 collections affected\n"))
  entries = "collection c1 2027-01-02T09:00:00Z"
  check_case("", entries, "{command} periods journal", CommandResult { stdout })
}

test "trace names the collections that a late dose affects, until it's canceled" with scenarios {
  with_files(() => {
    expect run_command("trace periods journal") == prints("0 collections affected")

    late = """
      {journal}
      milking m2 2027-01-02T18:00:00Z daisy clover
      dose late 2027-01-01T00:00:00Z daisy pen
      """
    write_file("journal", late)
    by_late = """
      1 collection affected
      collection c1 at 2027-01-02T09:00:00Z
        daisy in milking m1 at 2027-01-02T06:00:00Z, held by dose late (pen) until 2027-01-03T00:00:00Z
      STILL IN THE TANK
        daisy in milking m2 at 2027-01-02T18:00:00Z, held by dose late (pen) until 2027-01-03T00:00:00Z
      """
    expect run_command("trace periods journal --entry late") == prints(by_late)

    write_file("journal", "{late}\ncancel late")
    by_rest = """
      0 collections affected
      STILL IN THE TANK
        clover in milking m2 at 2027-01-02T18:00:00Z, held by dose d2 (mystery) until its period is known
      """
    expect run_command("trace periods journal") == prints(by_rest)
  })
}

test "trace follows only a dose or a birth that's there" with scenarios {
  with_files(() => {
    expect run_command("trace periods journal --entry d9") == refuses(1, "there's no entry d9")
    expect run_command("trace periods journal --entry m1")
      == refuses(1, "entry m1 isn't a dose or a birth")
  })
}

test "an option that's given twice is refused, and not half answered" with scenarios {
  (command, option, first, second) = each(
    ("trace", "--entry", "late", "d1"),
    ("status", "--cow", "bella", "daisy"),
    ("status", "--at", "2027-01-03T00:00:00Z", "2027-02-03T00:00:00Z"),
  )
  with_files(() => {
    write_file("journal", "{journal}\ndose late 2027-01-01T00:00:00Z daisy pen")
    expect run_command("{command} periods journal {option} {first} {option} {second}")
      == refuses(2, "{option} was given twice (see --help)")
  })
}

// Runs the command on these files, on a day that's after all of their entries.
fn check_case(periods_text: Str, entries: Str, command: Str, expected: CommandResult) {
  with_files(() => {
    move_clock((time.parse("2027-01-06T00:00:00Z") else panic("that's a time")) - Clock.now())
    write_file("periods", periods_text)
    write_file("journal", entries)
    expect run_command(command) == expected
  })
}

test "a short hold spoils just the milking that it covers, among others" with scenarios {
  entries = """
    dose f1 2027-01-01T12:00:00Z daisy feed
    dose t1 2027-01-01T17:00:00Z daisy dip
    milking m1 2027-01-01T18:00:00Z daisy bella
    dose f2 2027-01-02T06:00:00Z bella feed
    milking m2 2027-01-02T06:00:00Z daisy bella
    collection c1 2027-01-02T09:00:00Z
    dose t2 2027-01-02T12:00:00Z daisy dip
    dose t3 2027-01-02T18:00:00Z bella dip
    milking m3 2027-01-02T18:00:00Z daisy bella
    collection c2 2027-01-03T09:00:00Z
    milking m4 2027-01-03T18:00:00Z daisy bella
    collection c3 2027-01-04T09:00:00Z
    dose late 2026-12-30T18:00:00Z daisy pen
    """
  expected = """
    2 collections affected
    collection c1 at 2027-01-02T09:00:00Z
      daisy in milking m1 at 2027-01-01T18:00:00Z, held by dose late (pen) until 2027-01-03T18:00:00Z
      daisy in milking m2 at 2027-01-02T06:00:00Z, held by dose late (pen) until 2027-01-03T18:00:00Z
    collection c2 at 2027-01-03T09:00:00Z
      bella in milking m3 at 2027-01-02T18:00:00Z, held by dose t3 (dip) until 2027-01-02T19:00:00Z
      daisy in milking m3 at 2027-01-02T18:00:00Z, held by dose late (pen) until 2027-01-03T18:00:00Z
    """
  periods_text = "medicine feed 0\nmedicine dip 1h\nmedicine pen 4d\n"
  check_case(periods_text, entries, "trace periods journal", prints(expected))
}
