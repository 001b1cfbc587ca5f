// Which spellings are one name, in the files and on the command line.
import server/scenarios
import ../main { prints, refuses, run }
import ./sample_files { pen_48h_periods }

test "a dose holds a Turkish cow whose name was typed in capitals" with scenarios {
  journal = """
    milking m0 2026-12-01T06:00:00Z SARIKIZ
    collection c0 2026-12-01T09:00:00Z
    dose d1 2027-01-01T00:00:00Z SARIKIZ pen
    milking m1 2027-01-02T06:00:00Z Sarıkız
    collection c1 2027-01-02T09:00:00Z
    """
  expected = """
    1 collection affected
    collection c1 at 2027-01-02T09:00:00Z
      sarikiz in milking m1 at 2027-01-02T06:00:00Z, held by dose d1 (pen) until 2027-01-03T00:00:00Z
    """
  expect run("trace periods journal", pen_48h_periods, journal) == prints(expected)
}

test "invisible characters don't count in --cow or --entry" with scenarios {
  journal = """
    dose d1 2027-01-01T07:00:00Z daisy pen
    milking m1 2027-01-02T06:00:00Z daisy bella
    collection c1 2027-01-02T09:00:00Z
    """
  status = """
    daisy: HELD until 2027-01-05T07:00:00Z, by dose d1 (pen)
      dose d1 (pen) from 2027-01-01T07:00:00Z until 2027-01-05T07:00:00Z
    """
  trace = """
    1 collection affected
    collection c1 at 2027-01-02T09:00:00Z
      daisy in milking m1 at 2027-01-02T06:00:00Z, held by dose d1 (pen) until 2027-01-05T07:00:00Z
    """
  (command, expected) = each(
    (
      "status periods journal --at 2027-01-02T06:00:00Z --cow \u{feff}Dai\u{ad}sy\u{200b}",
      prints(status),
    ),
    ("trace periods journal --entry d\u{200b}1", prints(trace)),
    ("status periods journal --cow da\u{200b}sy", refuses(1, "no entry names the cow dasy")),
  )
  expect run(command, "medicine pen 4d\n", journal) == expected
}

test "a name with an invisible character is a bad line in either file" with scenarios {
  journal = """
    dose d1 2027-01-01T07:00:00Z daisy pen
    milking m1 2027-01-02T06:00:00Z daisy\u{200b} bella
    collection c1 2027-01-02T09:00:00Z
    """
  (periods, place) = each(
    ("medicine pen 4d\n", "journal:2"),
    ("medicine pen\u{ad} 4d\n", "periods:1"),
    ("herd \u{feff}daisy\n", "periods:1"),
  )
  result = run("trace periods journal", periods, journal)
  expect (result.exit_code, result.stdout) == (1, "")
  expect result.stderr.starts_with("milk: {place}: ") and result.stderr.contains("isn't a name")
}
