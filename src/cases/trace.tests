// A trace names the collections that carried withheld milk, and what's still in the tank.
import server/scenarios
import ../main { prints, refuses, run }
import ./sample_files { pen_48h_periods, two_held_journal }

test "trace names the collections that a late dose affects, until it's canceled" with scenarios {
  expect run("trace periods journal", pen_48h_periods, two_held_journal)
    == prints("0 collections affected")

  late = """
    {two_held_journal}
    milking m2 2027-01-02T18:00:00Z daisy clover
    dose late 2027-01-01T00:00:00Z daisy pen
    """
  by_late = """
    1 collection affected
    collection c1 at 2027-01-02T09:00:00Z
      daisy in milking m1 at 2027-01-02T06:00:00Z, held by dose late (pen) until 2027-01-03T00:00:00Z
    STILL IN THE TANK
      daisy in milking m2 at 2027-01-02T18:00:00Z, held by dose late (pen) until 2027-01-03T00:00:00Z
    """
  expect run("trace periods journal --entry late", pen_48h_periods, late) == prints(by_late)

  by_rest = """
    0 collections affected
    STILL IN THE TANK
      clover in milking m2 at 2027-01-02T18:00:00Z, held by dose d2 (mystery) until its period is known
    """
  expect run("trace periods journal", pen_48h_periods, "{late}\ncancel late") == prints(by_rest)
}

test "trace follows only a dose or a birth that's there" with scenarios {
  (id, message) = each(("d9", "there's no entry d9"), ("m1", "entry m1 isn't a dose or a birth"))
  expect run("trace periods journal --entry {id}", pen_48h_periods, two_held_journal)
    == refuses(1, message)
}

test "a short hold spoils just the milking that it covers, among others" with scenarios {
  journal = """
    dose f1 2027-01-01T12:00:00Z daisy feed
    dose t1 2027-01-01T17:00:00Z daisy dip
    milking m1 2027-01-01T18:00:00Z daisy bella
    dose f2 2027-01-02T06:00:00Z bella feed
    milking m2 2027-01-02T06:00:00Z daisy bella
    collection c1 2027-01-02T09:00:00Z
    dose t2 2027-01-02T12:00:00Z daisy dip
    dose t3 2027-01-02T18:00:00Z bella dip
    milking m3 2027-01-02T18:00:00Z daisy bella
    collection c2 2027-01-03T09:00:00Z
    milking m4 2027-01-03T18:00:00Z daisy bella
    collection c3 2027-01-04T09:00:00Z
    dose late 2026-12-30T18:00:00Z daisy pen
    """
  expected = """
    2 collections affected
    collection c1 at 2027-01-02T09:00:00Z
      daisy in milking m1 at 2027-01-01T18:00:00Z, held by dose late (pen) until 2027-01-03T18:00:00Z
      daisy in milking m2 at 2027-01-02T06:00:00Z, held by dose late (pen) until 2027-01-03T18:00:00Z
    collection c2 at 2027-01-03T09:00:00Z
      bella in milking m3 at 2027-01-02T18:00:00Z, held by dose t3 (dip) until 2027-01-02T19:00:00Z
      daisy in milking m3 at 2027-01-02T18:00:00Z, held by dose late (pen) until 2027-01-03T18:00:00Z
    """
  periods = "medicine feed 0\nmedicine dip 1h\nmedicine pen 4d\n"
  expect run("trace periods journal", periods, journal) == prints(expected)
}

test "milk at a truck's very moment goes with it, and two trucks at once share it" with scenarios {
  journal = """
    dose d1 2026-12-01T06:00:00Z daisy pen
    collection c1 2026-12-01T06:00:00Z
    milking m1 2026-12-01T06:00:00Z daisy bella
    milking m2 2026-12-02T06:00:00Z bella
    collection c2 2026-12-02T09:00:00Z
    milking m3 2026-12-03T06:00:00Z daisy bella
    collection c4 2026-12-03T09:00:00Z
    collection c3 2026-12-03T10:00:00+01:00
    milking m4 2026-12-05T06:00:00Z daisy bella
    collection c5 2026-12-05T09:00:00Z
    """
  expected = """
    3 collections affected
    collection c1 at 2026-12-01T06:00:00Z
      daisy in milking m1 at 2026-12-01T06:00:00Z, held by dose d1 (pen) until 2026-12-05T06:00:00Z
    collection c3 at 2026-12-03T09:00:00Z
      daisy in milking m3 at 2026-12-03T06:00:00Z, held by dose d1 (pen) until 2026-12-05T06:00:00Z
    collection c4 at 2026-12-03T09:00:00Z
      daisy in milking m3 at 2026-12-03T06:00:00Z, held by dose d1 (pen) until 2026-12-05T06:00:00Z
    """
  expect run("trace periods journal", "medicine pen 4d\n", journal) == prints(expected)
}

test "of doses with no end, the whole trace lists the first, but any can be traced" with scenarios {
  journal = """
    dose d2 2026-12-02T07:00:00Z daisy spray
    dose d1 2026-12-01T07:00:00Z daisy spray
    birth b1 2026-12-02T20:00:00Z bella
    milking m1 2026-12-02T06:00:00Z daisy bella
    collection c1 2026-12-02T09:00:00Z
    milking m2 2026-12-03T06:00:00Z daisy bella
    collection c2 2026-12-03T09:00:00Z
    milking m3 2026-12-04T06:00:00Z daisy
    """
  whole = """
    2 collections affected
    collection c1 at 2026-12-02T09:00:00Z
      daisy in milking m1 at 2026-12-02T06:00:00Z, held by dose d1 (spray) until its period is known
    collection c2 at 2026-12-03T09:00:00Z
      bella in milking m2 at 2026-12-03T06:00:00Z, held by birth b1 until its period is known
      daisy in milking m2 at 2026-12-03T06:00:00Z, held by dose d1 (spray) until its period is known
    STILL IN THE TANK
      daisy in milking m3 at 2026-12-04T06:00:00Z, held by dose d1 (spray) until its period is known
    """
  expect run("trace periods journal", "medicine pen 4d\n", journal) == prints(whole)

  by_second = """
    1 collection affected
    collection c2 at 2026-12-03T09:00:00Z
      daisy in milking m2 at 2026-12-03T06:00:00Z, held by dose d2 (spray) until its period is known
    STILL IN THE TANK
      daisy in milking m3 at 2026-12-04T06:00:00Z, held by dose d2 (spray) until its period is known
    """
  expect run("trace periods journal --entry D2", "medicine pen 4d\n", journal) == prints(by_second)
  expect run("trace periods journal --entry d1 --entry d2", "medicine pen 4d\n", journal)
    == refuses(2, "--entry was given twice (see --help)")
}
