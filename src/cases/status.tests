// The status says whether each cow is clear, and if not, until when and why.
import server/scenarios
import ../main { prints, refuses, run, today }
import ./sample_files { pen_48h_periods, two_held_journal }

test "status says when each cow is clear, and why" with scenarios {
  expected = """
    bella: HELD until 2027-01-05T00:00:00Z, by birth b1
      birth b1 from 2027-01-01T00:00:00Z until 2027-01-05T00:00:00Z
      dose d1 (pen) from 2027-01-02T12:00:00Z until 2027-01-04T12:00:00Z
    clover: HELD until its period is known, by dose d2 (mystery)
      dose d2 (mystery) from 2027-01-02T11:00:00Z until its period is known
    daisy: clear
    """
  command = "status periods journal --at 2027-01-03T00:00:00Z"
  expect run(command, pen_48h_periods, two_held_journal) == prints(expected)
}

test "status answers for one cow, but not for a name that it's never seen" with scenarios {
  command = "status periods journal --cow BELLA --at 2027-01-05T00:00:00Z"
  expect run(command, pen_48h_periods, two_held_journal)
    == prints("bella: clear, after birth b1 from 2027-01-01T00:00:00Z until 2027-01-05T00:00:00Z")
  expect run("status periods journal --cow bela", pen_48h_periods, two_held_journal)
    == refuses(1, "no entry names the cow bela")
}

test "status is for now, unless a time is given" with scenarios {
  journal = "birth b1 {today - 95h} bella\nbirth b2 {today - 97h} daisy"
  result = run("status periods journal", "birth 4d\n", journal)
  lines = result.stdout.lines()
  expect lines[0].starts_with("bella: HELD") and lines[2].starts_with("daisy: clear")
}

test "a hold that outlasts the calendar isn't shown as ending sooner" with scenarios {
  journal = "birth b1 9999-12-31T00:00:00Z bella"
  expect run("status periods journal --at 9999-12-31T12:00:00Z", "birth 4d\n", journal).stdout
    .starts_with("bella: HELD until after the year 9999, by birth b1\n")
}

test "status reads files as an editor or an export may leave them" with scenarios {
  periods = "\u{feff}# From the labels\r\nbirth 4.5d\r\n\r\n  medicine\tPen-G  1d12h"
  journal = "# December\r\n"
    + "milking m0 2026-11-20T06:00:00Z Işık 840/17\r\n"
    + "birth b1 2026-12-01T03:00:00+13:00 IŞIK\r\n"
    + "\tdose d1 2026-11-30T12:00:00-05:00 840/17 PEN-G"
  expected = """
    840/17: clear, after dose d1 (pen-g) from 2026-11-30T17:00:00Z until 2026-12-02T05:00:00Z
    işik: HELD until 2026-12-05T02:00:00Z, by birth b1
      birth b1 from 2026-11-30T14:00:00Z until 2026-12-05T02:00:00Z
    """
  expect run("status periods journal --at 2026-12-02T00:00:00-05:00", periods, journal)
    == prints(expected)
}

test "a slip in --cow gets no answer, whatever time is asked about" with scenarios {
  journal = """
    dose d1 2026-12-01T07:00:00Z daisy pen
    milking m1 2026-12-02T06:00:00Z daisy
    collection c1 2026-12-02T09:00:00Z
    """
  command = "status periods journal --cow bela --at 2026-12-02T06:00:00Z"
  expect run(command, "medicine pen 4d\n", journal) == refuses(1, "no entry names the cow bela")
}
