// The files that the cases of several rules share.

pub const pen_48h_periods = "birth 4d\nmedicine pen 48h\n"
pub const penicillin_96h_periods = "birth 4d\nmedicine penicillin 96h\n"
pub const dry_cow_periods = "birth 2d\nmedicine penicillin 96h\nmedicine cepravin 58d calving 96h\n"
