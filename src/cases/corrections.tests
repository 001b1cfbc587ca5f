// A correction replaces an entry, but never with one of another kind.
import server/scenarios
import ../main { prints, refuses, run }
import ./sample_files { dry_cow_periods, pen_48h_periods, penicillin_96h_periods }

test "a correction with the wrong id can't erase a collection" with scenarios {
  journal = """
    milking m1 2027-01-02T06:00:00Z daisy bella
    collection c1 2027-01-02T09:00:00Z
    dose d1 2027-01-01T07:00:00Z daisy pen
    correct dose c1 2027-01-01T08:00:00Z daisy pen
    """
  expect run("trace periods journal", pen_48h_periods, journal)
    == refuses(1, "journal:4: entry c1 is a collection, so it can't be corrected to a dose")
}

test "a birth can't be corrected to a waiver" with scenarios {
  journal = """
    milking m0 2026-10-01T06:00:00Z daisy
    dose d1 2026-10-01T07:00:00Z daisy cepravin
    birth b1 2026-12-10T03:00:00Z daisy
    correct waiver b1 2026-12-10T03:00:00Z daisy
    """
  expect run("trace periods journal", dry_cow_periods, journal)
    == refuses(1, "journal:4: entry b1 is a birth, so it can't be corrected to a waiver")
}

test "an entry's kind is changed by canceling it and entering it again" with scenarios {
  journal = """
    milking m1 2027-01-02T06:00:00Z daisy bella
    collection c1 2027-01-02T09:00:00Z
    dose d1 2027-01-01T07:00:00Z daisy penicillin
    correct dose d1 2027-01-01T08:00:00Z daisy penicillin
    birth e1 2027-01-01T10:00:00Z bella
    cancel e1
    dose e1 2027-01-01T10:00:00Z bella penicillin
    """
  expected = """
    1 collection affected
    collection c1 at 2027-01-02T09:00:00Z
      bella in milking m1 at 2027-01-02T06:00:00Z, held by dose e1 (penicillin) until 2027-01-05T10:00:00Z
      daisy in milking m1 at 2027-01-02T06:00:00Z, held by dose d1 (penicillin) until 2027-01-05T08:00:00Z
    """
  expect run("trace periods journal", penicillin_96h_periods, journal) == prints(expected)
}
