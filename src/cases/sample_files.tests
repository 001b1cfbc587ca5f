// The files that the cases of several rules share.

pub const pen_48h_periods = "birth 4d\nmedicine pen 48h\n"
pub const penicillin_96h_periods = "birth 4d\nmedicine penicillin 96h\n"
pub const dry_cow_periods = "birth 2d\nmedicine penicillin 96h\nmedicine cepravin 58d calving 96h\n"

// Bella has a birth and a dose of pen, Clover a dose with no known period, and Daisy no hold. No
// withheld milk has entered the tank.
pub const two_held_journal = """
  milking m0 2026-10-01T06:00:00Z bella
  birth b1 2027-01-01T00:00:00Z Bella
  milking m1 2027-01-02T06:00:00Z daisy clover
  collection c1 2027-01-02T09:00:00Z
  dose d1 2027-01-02T12:00:00Z bella pen
  dose d2 2027-01-02T12:00:00+01:00 clover mystery
  """
