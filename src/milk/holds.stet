// A hold is the time for which one dose or one birth keeps a cow's milk out of the tank.

import ./names { Name }

// A moment in the years 0 to 9999, which are those that a timestamp can name.
pub type Time = Moment where -62_167_219_200_000_000 <= it.micros() < 253_402_300_800_000_000

// A period is at most as long as those 10,000 years, so that a hold's end is always exact.
pub type Period = Duration where 0 <= it.micros() <= 315_569_520_000_000_000

pub type Cause = birth | dose(medicine: Name)

// When a hold ends, or else why it has no end.
pub type Ending =
  | at(end: Moment)  // The first moment after the hold.
  | period_unknown   // The farmer hasn't supplied one.

pub data Hold {
  entry: Name,  // The id of the dose or the birth.
  cow: Name,
  cause: Cause,
  start: Time,
  ending: Ending,
}

// The rule for one dose or birth, in exact arithmetic: milk is withheld from that very moment until
// the whole period has passed, and for good if the period isn't known.
pub spec fn is_within(start: Moment, period: Period?, at: Moment) -> Bool {
  elapsed = at.micros() - start.micros()
  elapsed >= 0 and if period is some(known) { elapsed < known.micros() } else { true }
}

// Returns the first moment after the hold, or none if it has no end.
pub fn Hold.end(self) -> Moment? {
  if @ending is :at(end) { end } else { none }
}

pub fn Hold.covers(self, at: Moment) -> Bool {
  claim result == (@start <= at and not (@ending is :at(end) and end <= at))

  @start <= at and if @end() is some(end) { at < end } else { true }
}

// Returns the ending of a hold that lasts for this period.
pub fn ending_after(start: Time, period: Period?) -> Ending {
  claim (result is :period_unknown) == (period is none)
  claim if result is :at(end) and period is some(known) {
    end.micros() == start.micros() + known.micros()
  }

  if period is some(known) { :at(start + known) } else { :period_unknown }
}
