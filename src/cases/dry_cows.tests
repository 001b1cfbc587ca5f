// A dry-cow dose waits for her calving, and a waiver can stand in for that.
import server/scenarios { CommandResult }
import ../main { prints, refuses, run }
import ./sample_files { dry_cow_periods }

test "a late dry-cow dose names the truck that came after the birth's own hold" with scenarios {
  journal = """
    milking m0 2026-10-01T06:00:00Z daisy bella
    collection c0 2026-10-01T09:00:00Z
    milking m1 2026-12-01T06:00:00Z daisy bella
    collection c1 2026-12-01T09:00:00Z
    milking m2 2026-12-05T06:00:00Z bella
    collection c2 2026-12-05T09:00:00Z
    birth b1 2026-12-10T03:00:00Z daisy
    milking m3 2026-12-13T17:00:00Z daisy bella
    collection c3 2026-12-14T02:00:00Z
    milking m4 2026-12-14T03:00:00Z daisy bella
    collection c4 2026-12-14T09:00:00Z
    dose d1 2026-10-01T07:00:00Z daisy cepravin
    """
  expected = """
    2 collections affected
    collection c1 at 2026-12-01T09:00:00Z
      daisy in milking m1 at 2026-12-01T06:00:00Z, held by dose d1 (cepravin, after birth b1) until 2026-12-14T03:00:00Z
    collection c3 at 2026-12-14T02:00:00Z
      daisy in milking m3 at 2026-12-13T17:00:00Z, held by dose d1 (cepravin, after birth b1) until 2026-12-14T03:00:00Z
    """
  expect run("trace periods journal", dry_cow_periods, journal) == prints(expected)
}

test "status says which period ends a dry-cow dose, or that her calving is awaited" with scenarios {
  journal = """
    milking m0 2026-09-01T06:00:00Z bella clover daisy fern
    dose d1 2026-10-01T07:00:00Z daisy cepravin
    birth b1 2026-12-10T03:00:00Z daisy
    dose d2 2026-10-01T07:00:00Z bella cepravin
    birth b2 2026-11-15T03:00:00Z bella
    birth b3 2026-09-02T07:00:00Z clover
    dose d3 2026-09-02T07:00:00Z clover cepravin
    dose d4 2026-10-01T07:00:00Z fern cepravin
    birth b4 2026-11-24T07:00:00Z fern
    """
  expected = """
    bella: HELD until 2026-11-28T07:00:00Z, by dose d2 (cepravin)
      dose d2 (cepravin) from 2026-10-01T07:00:00Z until 2026-11-28T07:00:00Z
    clover: HELD until her calving is entered, by dose d3 (cepravin)
      dose d3 (cepravin) from 2026-09-02T07:00:00Z until her calving is entered
    daisy: HELD until 2026-12-14T03:00:00Z, by dose d1 (cepravin, after birth b1)
      dose d1 (cepravin, after birth b1) from 2026-10-01T07:00:00Z until 2026-12-14T03:00:00Z
      birth b1 from 2026-12-10T03:00:00Z until 2026-12-12T03:00:00Z
    fern: HELD until 2026-11-28T07:00:00Z, by dose d4 (cepravin)
      dose d4 (cepravin) from 2026-10-01T07:00:00Z until 2026-11-28T07:00:00Z
    """
  expect run("status periods journal --at 2026-11-27T06:00:00Z", dry_cow_periods, journal)
    == prints(expected)
}

test "each year's dose has its own calving, and of those that await one the first is listed"
    with scenarios {
  journal = """
    dose d1 2025-10-01T07:00:00Z daisy cepravin
    birth b1 2025-12-01T03:00:00Z daisy
    milking m1 2025-12-02T06:00:00Z daisy
    collection c1 2025-12-06T09:00:00Z
    milking m2 2026-06-01T06:00:00Z daisy
    collection c2 2026-06-01T09:00:00Z
    dose d3 2026-10-01T07:05:00Z daisy cepravin
    dose d2 2026-10-01T07:00:00Z daisy cepravin
    milking m3 2027-01-02T06:00:00Z daisy
    """
  expected = """
    1 collection affected
    collection c1 at 2025-12-06T09:00:00Z
      daisy in milking m1 at 2025-12-02T06:00:00Z, held by birth b1 until 2025-12-03T03:00:00Z
      daisy in milking m1 at 2025-12-02T06:00:00Z, held by dose d1 (cepravin, after birth b1) until 2025-12-05T03:00:00Z
    STILL IN THE TANK
      daisy in milking m3 at 2027-01-02T06:00:00Z, held by dose d2 (cepravin) until her calving is entered
    """
  expect run("trace periods journal", dry_cow_periods, journal) == prints(expected)
}

test "a birth's trace follows just its own hold" with scenarios {
  journal = """
    dose d1 2026-10-01T07:00:00Z daisy cepravin
    birth b1 2026-12-10T03:00:00Z daisy
    milking m1 2026-12-11T06:00:00Z daisy
    collection c1 2026-12-11T09:00:00Z
    milking m2 2026-12-13T06:00:00Z daisy
    collection c2 2026-12-13T09:00:00Z
    """
  expected = """
    1 collection affected
    collection c1 at 2026-12-11T09:00:00Z
      daisy in milking m1 at 2026-12-11T06:00:00Z, held by birth b1 until 2026-12-12T03:00:00Z
    """
  expect run("trace periods journal --entry b1", dry_cow_periods, journal) == prints(expected)
}

test "waivers stand in for calvings, and both can be corrected or canceled" with scenarios {
  journal = """
    milking m0 2026-09-01T06:00:00Z bella clover daisy fern
    dose d1 2026-10-01T07:00:00Z daisy cepravin
    birth b1 2026-12-10T03:00:00Z daisy
    dose d2 2026-10-01T07:00:00Z bella cepravin
    correct birth b1 2026-12-10T03:00:00Z bella
    dose d3 2026-10-01T07:00:00Z clover cepravin
    waiver w1 2026-12-18T10:00:00Z clover
    waiver w2 2026-09-15T10:00:00Z daisy
    dose d4 2026-10-01T07:00:00Z fern spectramast
    waiver w3 2026-11-05T10:00:00Z fern
    cancel w3
    waiver w4 2026-12-20T06:00:00Z fern
    """
  expected = """
    bella: clear, after dose d2 (cepravin, after birth b1) from 2026-10-01T07:00:00Z until 2026-12-14T03:00:00Z
    clover: HELD until 2026-12-22T10:00:00Z, by dose d3 (cepravin, after waiver w1)
      dose d3 (cepravin, after waiver w1) from 2026-10-01T07:00:00Z until 2026-12-22T10:00:00Z
    daisy: HELD until her calving is entered, by dose d1 (cepravin)
      dose d1 (cepravin) from 2026-10-01T07:00:00Z until her calving is entered
    fern: clear, after dose d4 (spectramast, after waiver w4) from 2026-10-01T07:00:00Z until 2026-12-20T06:00:00Z
    """
  periods = "{dry_cow_periods}medicine spectramast 30d calving 0"
  expect run("status periods journal --at 2026-12-20T06:00:00Z", periods, journal)
    == prints(expected)
}

test "a waiver names its cow for the status and both warnings, but can't be traced" with scenarios {
  journal = "waiver w1 2072-01-04T07:00:00Z dasy"
  stderr = "milk: warning: dasy is in no milking, so check how her name is spelled\n"
    + "milk: warning: waiver w1 is dated in the future, at 2072-01-04T07:00:00Z\n"
  (command, expected) = each(
    ("status periods journal", CommandResult { stdout: "dasy: clear\n", stderr }),
    ("status periods journal --cow dasy", CommandResult { stdout: "dasy: clear\n", stderr }),
    (
      "trace periods journal --entry w1",
      CommandResult { exit_code: 1, stderr: "{stderr}milk: entry w1 isn't a dose or a birth\n" },
    ),
  )
  expect run(command, dry_cow_periods, journal) == expected
}
