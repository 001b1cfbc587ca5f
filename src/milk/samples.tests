// Short ways for tests to write times and holds.
import ./holds { Hold, Period, Time }
import ./names { Name }

// Returns the time that's this many hours after the start of 2027.
pub fn hour(count: Int) -> Time { Moment.from_seconds(1_798_761_600 + count * 3600) }

pub fn hours(count: Int) -> Period { 1h * count }

// Returns a hold on Daisy for a dose, with its start and its period in hours.
pub fn hold(entry: Str, start: Int, period: Int?) -> Hold {
  Hold {
    entry: Name(entry),
    cow: Name("daisy"),
    cause: :dose(Name("penicillin")),
    start: hour(start),
    period: period.map(hours),
  }
}
