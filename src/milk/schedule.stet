// The farm's daily milking times, which are by its own clock.

import time { Date, TimeOfDay }

// The times can be in any order. The offset is in minutes east of UTC, and is the same all year.
pub data Schedule { times: List<TimeOfDay>, offset: time.Offset } where not times.is_empty()

// One day's milking at one of those times.
pub data ScheduledMilking {
  at: Moment,
  time: TimeOfDay,  // By the farm's clock, as the date is.
  date: Date?,      // None if it's outside the years 0 to 9999.
}

const day_micros = 86_400_000_000

// Returns the first milking at or after that moment. There's always one, except in the last day
// that a Moment can hold, which is long after every hold's end.
pub fn Schedule.first_from(self, from: Moment) -> ScheduledMilking? {
  local = from.micros() + @offset * 60_000_000
  soonest = try @times.min_by(each => wait_for(each, local))
  wait = wait_for(soonest, local)
  at = try Moment.checked_from_micros(from.micros() + wait)
  day = time.DayNumber.of((local + wait).floor_div(day_micros))
  ScheduledMilking { at, time: soonest, date: day.map(number => Date.from_day_number(number)) }
}

// Returns the microseconds until a clock that reads `local` shows this time, or 0 if it does now.
fn wait_for(shown: TimeOfDay, local: Int) -> Int {
  (shown.ms_since_midnight() * 1000 - local).floor_mod(day_micros)
}
