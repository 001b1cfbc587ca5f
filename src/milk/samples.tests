// Short ways for tests to write times, holds, entries and schedules.
import time
import ./entries { Entry }
import ./holds { Hold, Period, Time, ending_after }
import ./names { Name }
import ./schedule { Schedule }

// Returns the time that's this many hours after the start of 2027.
pub fn hour(count: Int) -> Time { Moment.from_seconds(1_798_761_600 + count * 3600) }

pub fn hours(count: Int) -> Period { 1h * count }

// Returns a hold on Daisy for a dose, with its start and its period in hours.
pub fn hold(entry: Str, start: Int, period: Int?) -> Hold {
  Hold {
    entry: Name(entry),
    cow: Name("daisy"),
    cause: :dose(Name("penicillin")),
    start: hour(start),
    ending: ending_after(hour(start), period.map(hours)),
  }
}

pub fn dose(at: Int, cow: Str, medicine: Str, vet: Int? = none) -> Entry {
  Entry { at: hour(at), event: :dose(Name(cow), Name(medicine), vet.map(hours)) }
}

pub fn birth(at: Int, cow: Str) -> Entry { Entry { at: hour(at), event: :birth(Name(cow)) } }

pub fn waiver(at: Int, cow: Str) -> Entry { Entry { at: hour(at), event: :waiver(Name(cow)) } }

// `cows` has their names, with spaces between.
pub fn milking(at: Int, cows: Str) -> Entry {
  Entry { at: hour(at), event: :milking(Set.of(cows.words().map(cow => Name(cow)))) }
}

pub fn collection(at: Int) -> Entry { Entry { at: hour(at), event: :collection } }

// `times` has the milking times, with spaces between.
pub fn daily(times: Str, offset: time.Offset = 0) -> Schedule {
  Schedule {
    times: times.words().map(word => time.TimeOfDay.parse(word) else panic("that's a time")),
    offset,
  }
}
