// The files that the cases of several rules share.

pub const dry_cow_periods = "birth 2d\nmedicine penicillin 96h\nmedicine cepravin 58d calving 96h\n"
