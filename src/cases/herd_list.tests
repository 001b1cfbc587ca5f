// With a herd list, there's no answer while an entry names a cow outside it.
import server/scenarios
import ../main { prints, refuses, run }
import ./sample_files { dry_cow_periods, penicillin_96h_periods }

test "a cow who isn't in the herd stops the trace, until her entries are mended" with scenarios {
  misspelled = """
    milking m0 2026-12-31T06:00:00Z daisy bella
    collection c0 2026-12-31T09:00:00Z
    dose d1 2027-01-01T07:00:00Z daisy penicillin
    milking m1 2027-01-02T06:00:00Z dasy bella
    collection c1 2027-01-02T09:00:00Z
    """
  expect run("trace periods journal", "{penicillin_96h_periods}herd daisy bella\n", misspelled)
    == refuses(1, "dasy isn't in the herd, but milking m1 names her")

  periods = "herd DAISY\n{penicillin_96h_periods}herd Bella clover\n"
  mended = """
    {misspelled}
    correct milking m1 2027-01-02T06:00:00Z daisy bella
    birth b1 2027-01-02T03:00:00Z bela
    cancel b1
    """
  expected = """
    1 collection affected
    collection c1 at 2027-01-02T09:00:00Z
      daisy in milking m1 at 2027-01-02T06:00:00Z, held by dose d1 (penicillin) until 2027-01-05T07:00:00Z
    """
  expect run("trace periods journal", periods, mended) == prints(expected)
}

test "a dose for 017 stops the answer for 17" with scenarios {
  periods = "{penicillin_96h_periods}herd 17 18\n"
  journal = "milking m0 2026-12-31T06:00:00Z 17 18\ndose d1 2027-01-01T07:00:00Z 017 penicillin\n"
  expect run("status periods journal --cow 17 --at 2027-01-02T06:00:00Z", periods, journal)
    == refuses(1, "017 isn't in the herd, but dose d1 names her")
}

test "a waiver's cow has to be in the herd" with scenarios {
  periods = "{dry_cow_periods}herd daisy bella"
  journal = """
    milking m0 2026-10-01T06:00:00Z daisy bella
    dose d1 2026-10-01T07:00:00Z daisy cepravin
    waiver w1 2026-12-01T10:00:00Z dasy
    """
  expect run("status periods journal --at 2026-12-20T06:00:00Z", periods, journal)
    == refuses(1, "dasy isn't in the herd, but waiver w1 names her")
}

test "a listed cow whom no entry names gets no status" with scenarios {
  periods = "{penicillin_96h_periods}herd daisy bella clover\n"
  journal = """
    milking m1 2027-01-02T06:00:00Z daisy bella
    collection c1 2027-01-02T09:00:00Z
    dose d1 2027-01-01T07:00:00Z daisy penicillin
    """
  expected = """
    bella: clear
    daisy: HELD until 2027-01-05T07:00:00Z, by dose d1 (penicillin)
      dose d1 (penicillin) from 2027-01-01T07:00:00Z until 2027-01-05T07:00:00Z
    """
  expect run("status periods journal --at 2027-01-02T06:00:00Z", periods, journal)
    == prints(expected)
  expect run("status periods journal --cow clover", periods, journal)
    == refuses(1, "no entry names the cow clover")
}

test "two names that count as one can't both be in the herd" with scenarios {
  periods = "{penicillin_96h_periods}herd daisy bella Sıla\nherd Sila\n"
  expect run("trace periods journal", periods, "milking m0 2026-10-01T06:00:00Z bella")
    == refuses(1, "periods:4: sila is already in the herd")
}
