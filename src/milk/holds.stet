// A hold is the time for which one dose or one birth keeps a cow's milk out of the tank.

import ./names { Name }

// A moment in the years 0 to 9999, which are those that a timestamp can name.
pub type Time = Moment where -62_167_219_200_000_000 <= it.micros() < 253_402_300_800_000_000

// A period is at most as long as those 10,000 years, so that a hold's end is always exact.
pub type Period = Duration where 0 <= it.micros() <= 315_569_520_000_000_000

pub type Cause = birth | dose(medicine: Name)

// What a period is counted from. A medicine that has a `calving` period is a dry-cow medicine.
pub type PeriodKey =
  | birth
  | dose(medicine: Name)
  | calving(medicine: Name)  // The cow's first birth or waiver after a dose of it.

// When a hold ends, or else why it has no end.
pub type Ending =
  | at(end: Moment, set_by: SetBy)  // The first moment after the hold.
  | period_unknown                  // The farmer hasn't supplied one.
  | calving_awaited                 // It's a dry-cow dose, and no later birth or waiver is entered.

// What set a hold's end. Of a tie, it's the first of these.
pub type SetBy =
  | period            // The medicine's first or only period, or a birth's own.
  | birth(id: Name)   // A dry-cow medicine's second period, after this birth.
  | waiver(id: Name)  // The same, after this waiver.
  | vet               // The vet's period for this dose.

pub data Hold {
  entry: Name,  // The id of the dose or the birth.
  cow: Name,
  cause: Cause,
  start: Time,
  ending: Ending,
}

// The rule for one period, in exact arithmetic: milk is withheld from that very moment until
// the whole period has passed, and for good if the period isn't known.
pub spec fn is_within(start: Moment, period: Period?, at: Moment) -> Bool {
  elapsed = at.micros() - start.micros()
  elapsed >= 0 and if period is some(known) { elapsed < known.micros() } else { true }
}

// Returns the first moment after the hold, or none if it has no end.
pub fn Hold.end(self) -> Moment? {
  claim if @ending is :at(end, _) { result == end } else { result is none }

  if @ending is :at(end, _) { end } else { none }
}

pub fn Hold.covers(self, at: Moment) -> Bool {
  claim result == (@start <= at and not (@ending is :at(end, _) and end <= at))

  @start <= at and if @end() is some(end) { at < end } else { true }
}

// Returns the ending of a hold that lasts for this period.
pub fn ending_after(start: Time, period: Period?) -> Ending {
  claim if period is some(known) {
    result is :at(end, :period) and end.micros() == start.micros() + known.micros()
  } else {
    result is :period_unknown
  }

  if period is some(known) { :at(start + known, :period) } else { :period_unknown }
}

// Moves the end to this time, if that's later. A tie keeps its reason, and no end stays no end.
pub fn Ending.extend_to(edit self, later: Moment, set_by: SetBy) {
  if self is :at(end, _) and end < later { self = :at(later, set_by) }
}
