// The status says whether each cow is clear, and if not, until when and why.
import server/scenarios
import ../main { prints, refuses, run, today }
import ./sample_files { pen_48h_periods, two_held_journal }

test "status says when each cow is clear, and why" with scenarios {
  expected = """
    bella: HELD until 2027-01-05T00:00:00Z, by birth b1
      birth b1 from 2027-01-01T00:00:00Z until 2027-01-05T00:00:00Z
      dose d1 (pen) from 2027-01-02T12:00:00Z until 2027-01-04T12:00:00Z
    clover: HELD until its period is known, by dose d2 (mystery)
      dose d2 (mystery) from 2027-01-02T11:00:00Z until its period is known
    daisy: clear
    """
  command = "status periods journal --at 2027-01-03T00:00:00Z"
  expect run(command, pen_48h_periods, two_held_journal) == prints(expected)
}

test "status answers for one cow, but not for a name that it's never seen" with scenarios {
  command = "status periods journal --cow BELLA --at 2027-01-05T00:00:00Z"
  expect run(command, pen_48h_periods, two_held_journal)
    == prints("bella: clear, after birth b1 from 2027-01-01T00:00:00Z until 2027-01-05T00:00:00Z")
  expect run("status periods journal --cow bela", pen_48h_periods, two_held_journal)
    == refuses(1, "no entry names the cow bela")
}

test "status is for now, unless a time is given" with scenarios {
  journal = "birth b1 {today - 95h} bella\nbirth b2 {today - 97h} daisy"
  result = run("status periods journal", "birth 4d\n", journal)
  lines = result.stdout.lines()
  expect lines[0].starts_with("bella: HELD") and lines[2].starts_with("daisy: clear")
}

test "a hold that outlasts the calendar isn't shown as ending sooner" with scenarios {
  journal = "birth b1 9999-12-31T00:00:00Z bella"
  expect run("status periods journal --at 9999-12-31T12:00:00Z", "birth 4d\n", journal).stdout
    .starts_with("bella: HELD until after the year 9999, by birth b1\n")
}
