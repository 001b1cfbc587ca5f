import ./samples { daily, hour }

// Returns the first milking from this time on, by the farm's clock.
fn first(times: Str, offset: time.Offset, from: Str) -> Text {
  moment = time.parse(from) else panic("that's a time")
  milking = daily(times, offset).first_from(moment) else panic("there's always one")
  "{milking.date.map(date => "{date}") else "no date"} {milking.time}"
}

test "a milking counts at its very moment, and no later" {
  times = each("05:30 16:30", "16:30 05:30")
  expect first(times, 60, "2027-01-05T07:00:00Z") == "2027-01-05 16:30:00"
  expect first(times, 60, "2027-01-05T15:30:00Z") == "2027-01-05 16:30:00"
  expect first(times, 60, "2027-01-05T15:30:00.000001Z") == "2027-01-06 05:30:00"
}

test "the date is the farm's, on either side of UTC and of 1970" {
  expect first("05:00", 780, "2026-12-31T09:00:00Z") == "2027-01-01 05:00:00"
  expect first("20:00", -360, "2027-01-06T01:00:00Z") == "2027-01-05 20:00:00"
  expect first("00:00 23:59", 0, "1969-12-31T12:00:00Z") == "1969-12-31 23:59:00"
}

test "a milking outside the calendar has no date" {
  expect first("23:59", 60, "9999-12-31T22:59:00Z") == "9999-12-31 23:59:00"
  expect first("00:00", 60, "9999-12-31T22:59:00Z") == "no date 00:00:00"
  expect first("00:00", -60, "0000-01-01T00:30:00Z") == "0000-01-01 00:00:00"
  expect first("23:59", -60, "0000-01-01T00:30:00Z") == "no date 23:59:00"
}

test "agrees with watching the clock" (
  one: (time.Hour, time.MinuteOrSecond),
  more: List<(time.Hour, time.MinuteOrSecond)>,
  offset: time.Offset,
  minutes: i16,
) {
  times = ([one] + more).map(((hour, minute)) => TimeOfDay { hour, minute, second: 0, ms: 0 })
  from = hour(0) + 1m * minutes
  var clock = from + 1m * offset
  while not times.has(time.time_of_day(clock)) { clock += 1m }

  expect Schedule { times, offset }.first_from(from) == ScheduledMilking {
    at: clock - 1m * offset,
    time: time.time_of_day(clock),
    date: time.date(clock),
  }
}
