// Uses the library as a caller would, by just the names that milk.stet gives.
import time

fn at(text: Str) -> Time { time.parse(text) else panic("that's a time") }

// This is its `main`, with an `expect` in place of each print.
test "the example in README.md" {
  daisy = Name("Daisy")
  penicillin = Name("penicillin")
  var farm = Farm()
  farm.set_period(:dose(penicillin), 96h)
  milking = Entry { at: at("2027-01-04T18:00:00Z"), event: :milking(Set.of([daisy])) }
  farm.record(Name("m1"), milking)
  farm.record(Name("c1"), Entry { at: at("2027-01-05T09:00:00Z"), event: :collection })

  // This dose is entered late. Its hold ended before the truck came, but its milk was in the tank.
  dose = Entry { at: at("2027-01-01T07:00:00Z"), event: :dose(daisy, penicillin, none) }
  farm.record(Name("d1"), dose)
  expect farm.trace_entry(Name("d1")).loads.map(load => load.collection.id) == [Name("c1")]

  expect farm.status(daisy, milking.at) is :held(held)
    and held.until() == at("2027-01-05T07:00:00Z")
}

test "a caller's schedule gives the milking at which a held cow goes back in" {
  daisy = Name("Daisy")
  penicillin = Name("penicillin")
  var farm = Farm()
  farm.set_period(:dose(penicillin), 96h)
  dose = Entry { at: at("2027-01-01T07:00:00Z"), event: :dose(daisy, penicillin, none) }
  farm.record(Name("d1"), dose)

  morning = time.TimeOfDay.parse("05:30") else panic("that's a time")
  expect farm.status(daisy, at("2027-01-04T18:00:00Z")) is :held(held)
    and held.back_in(Schedule { times: [morning], offset: 60 }) == ScheduledMilking {
      at: at("2027-01-06T04:30:00Z"),
      time: morning,
      date: time.Date.parse("2027-01-06"),
    }
}
