// The farm's daily milking times, which are by its own clock.

import time { Date, TimeOfDay }

// The times can be in any order. The offset is in minutes east of UTC, and is the same all year.
pub data Schedule { times: List<TimeOfDay>, offset: time.Offset } where not times.is_empty()

// One day's milking at one of those times.
pub data ScheduledMilking {
  at: Moment,
  time: TimeOfDay,  // By the farm's clock, as the date is.
  date: Date?,      // None if it's outside the years 0 to 9999.
}

// What the farm's clock reads at that moment, in microseconds since it read the start of 1970.
spec fn Schedule.reading(self, at: Moment) -> Int { at.micros() + @offset * 60 * 1_000_000 }

// Whether the farm's clock shows just this time of day at that moment.
spec fn Schedule.shows(self, shown: TimeOfDay, at: Moment) -> Bool {
  @reading(at).floor_mod(86_400_000_000)
    == (shown.hour * 3600 + shown.minute * 60 + shown.second) * 1_000_000 + shown.ms * 1000
}

pub spec fn Schedule.is_milking_time(self, at: Moment) -> Bool {
  any shown in @times { @shows(shown, at) }
}

// Whether the milking is at one of the times, and has the time and the date of the farm's clock.
pub spec fn Schedule.has_milking(self, milking: ScheduledMilking) -> Bool {
  day = @reading(milking.at).floor_div(86_400_000_000)
  @times.has(milking.time) and @shows(milking.time, milking.at) and match milking.date {
    some(date) => time.epoch_day(date) == day
    none => day < time.epoch_day(Date { year: 0, month: 1, day: 1 })
      or day > time.epoch_day(Date { year: 9999, month: 12, day: 31 })
  }
}

const day_micros = 86_400_000_000

// Returns the first milking at or after that moment. There's always one, except in the last day
// that a Moment can hold, which is long after every hold's end.
pub fn Schedule.first_from(self, from: Moment) -> ScheduledMilking? {
  claim if result is some(milking) { from <= milking.at and @has_milking(milking) }
  claim every other: Moment {
    if from <= other and @is_milking_time(other) { result is some(milking) and milking.at <= other }
  }

  soonest = try @times.min_by(each => @wait_for(each, from))
  at = try Moment.checked_from_micros(from.micros() + @wait_for(soonest, from))
  day = time.DayNumber.of(@local_micros(at).floor_div(day_micros))
  ScheduledMilking { at, time: soonest, date: day.map(number => Date.from_day_number(number)) }
}

// Returns the microseconds until the farm's clock next shows this time, or 0 if it does already.
fn Schedule.wait_for(self, shown: TimeOfDay, from: Moment) -> Int {
  (shown.ms_since_midnight() * 1000 - @local_micros(from)).floor_mod(day_micros)
}

fn Schedule.local_micros(self, at: Moment) -> Int { at.micros() + @offset * 60_000_000 }
