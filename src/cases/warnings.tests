// The three warnings: of a cow who's in no milking, of a date that's far ahead, and of a named
// truck that hasn't come.
import sim
import time
import server/scenarios { CommandResult }
import ../answers { not_come }
import ../main { run, today }
import ./sample_files { pen_48h_periods, penicillin_96h_periods, two_held_journal }

test "a dose for a misspelled cow gets a warning" with scenarios {
  journal = "{two_held_journal}\ndose late 2027-01-01T00:00:00Z dasy pen"
  stderr = "milk: warning: dasy is in no milking, so check how her name is spelled\n"
  (command, stdout) = each(
    ("trace periods journal --entry late", "0 collections affected\n"),
    ("status periods journal --cow daisy --at 2027-01-02T00:00:00Z", "daisy: clear\n"),
  )
  expect run(command, pen_48h_periods, journal) == CommandResult { stdout, stderr }
}

test "a misspelled dose hides its truck from the whole trace, but gets a warning" with scenarios {
  journal = """
    dose d1 2026-12-01T07:00:00Z dasy pen
    milking m1 2026-12-02T06:00:00Z daisy
    collection c1 2026-12-02T09:00:00Z
    """
  expect run("trace periods journal", "medicine pen 4d\n", journal) == CommandResult {
    stdout: "0 collections affected\n",
    stderr: "milk: warning: dasy is in no milking, so check how her name is spelled\n",
  }
}

test "a dose typed as 2072 gets a warning, whatever time is asked about" with scenarios {
  journal =
    "milking m1 2027-01-05T06:00:00Z daisy bella\ndose d1 2072-01-04T07:00:00Z daisy penicillin\n"
  stderr = "milk: warning: dose d1 is dated in the future, at 2072-01-04T07:00:00Z\n"
  (command, stdout) = each(
    ("status periods journal", "bella: clear\ndaisy: clear\n"),
    ("status periods journal --at 2072-01-04T06:00:00Z", "bella: clear\ndaisy: clear\n"),
    ("trace periods journal", "0 collections affected\n"),
  )
  expect run(command, penicillin_96h_periods, journal) == CommandResult { stdout, stderr }
}

test "a course can be entered 7 days ahead, and no more, without a warning" with scenarios {
  limit = today + 168h
  journal = "{two_held_journal}\ndose d3 {limit} daisy pen\ndose d4 {limit + 1s} daisy pen"
  expect run("trace periods journal", pen_48h_periods, journal).stderr
    == "milk: warning: dose d4 is dated in the future, at {time.Timestamp.of(limit + 1s)}\n"
}

test "a truck that's named but hasn't come gets a warning" with scenarios {
  too_far = "milk: warning: collection c2 is dated in the future, at 2072-01-04T09:00:00Z\n"
  (due, stderr) = each(
    ("2027-01-09T09:00:00Z", not_come("c2")),
    ("2072-01-04T09:00:00Z", too_far + not_come("c2")),
  )
  journal = """
    dose d1 2027-01-01T07:00:00Z daisy pen
    milking m1 2027-01-02T06:00:00Z daisy bella
    collection c1 2027-01-02T09:00:00Z
    milking m2 2027-01-04T06:00:00Z daisy bella
    collection c2 {due}
    """
  stdout = """
    2 collections affected
    collection c1 at 2027-01-02T09:00:00Z
      daisy in milking m1 at 2027-01-02T06:00:00Z, held by dose d1 (pen) until 2027-01-05T07:00:00Z
    collection c2 at {due}
      daisy in milking m2 at 2027-01-04T06:00:00Z, held by dose d1 (pen) until 2027-01-05T07:00:00Z
    """
  command = each("trace periods journal", "trace periods journal --entry d1")
  expect run(command, "medicine pen 4d\n", journal)
    == CommandResult { stdout: "{stdout}\n", stderr }
}

test "a truck that's due in a microsecond hasn't come, and one that's due now has" with scenarios {
  sim.set_max_delay(0ms)  // Otherwise the clock would move on while the files are read.
  (ahead, stderr) = each((1us, not_come("c1")), (0us, ""))
  command = each("trace periods journal", "trace periods journal --entry d1")

  // The simulated clock can't be set to the microsecond, so this uses one of its own readings.
  now = Clock.now()
  due = time.Timestamp.of(now + ahead)
  journal = "dose d1 {now - 2h} daisy pen\nmilking m1 {now - 1h} daisy\ncollection c1 {due}"
  result = run(command, pen_48h_periods, journal, clock: now)
  expect result.stdout.starts_with("1 collection affected\ncollection c1 at {due}\n")
  expect (result.exit_code, result.stderr) == (0, stderr)
}

test "the warnings come in order, and the first two even before a refused question" with scenarios {
  journal = """
    collection c1 2072-01-04T09:00:00Z
    dose d1 2027-01-01T07:00:00Z daisy pen
    milking m1 2027-01-02T06:00:00Z daisy
    birth b1 2027-01-01T07:00:00Z bela
    """
  of_files = "milk: warning: bela is in no milking, so check how her name is spelled\n"
    + "milk: warning: collection c1 is dated in the future, at 2072-01-04T09:00:00Z\n"
  (command, exit_code, last) = each(
    ("trace periods journal", 0, not_come("c1")),
    ("status periods journal", 0, ""),
    ("trace periods journal --entry d9", 1, "milk: there's no entry d9\n"),
    ("status periods journal --cow bella", 1, "milk: no entry names the cow bella\n"),
  )
  result = run(command, pen_48h_periods, journal)
  expect (result.exit_code, result.stderr) == (exit_code, of_files + last)
}
