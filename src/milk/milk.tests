import time

fn at(text: Str) -> Time { time.parse(text) else panic("that's a time") }

test "the example in README.md" {
  daisy = Name("Daisy")
  penicillin = Name("penicillin")
  var herd = Farm()
  herd.set_period(:dose(penicillin), 96h)
  herd.record(Name("m1"), Entry {
    at: at("2027-01-04T18:00:00Z"),
    event: :milking(Set.of([daisy])),
  })

  herd.record(Name("c1"), Entry { at: at("2027-01-05T09:00:00Z"), event: :collection })
  herd.record(Name("d1"), Entry {
    at: at("2027-01-01T07:00:00Z"),
    event: :dose(daisy, penicillin, none),
  })

  expect herd.trace_entry(Name("d1")).loads.map(load => load.collection.id) == [Name("c1")]
  expect herd.status(daisy, at("2027-01-04T18:00:00Z")) is :held(held)
    and held.until() == at("2027-01-05T07:00:00Z")

  morning = time.TimeOfDay.parse("05:30") else panic("that's a time")
  expect herd.status(daisy, at("2027-01-04T18:00:00Z")) is :held(held)
    and held.back_in(Schedule { times: [morning], offset: 60 }) == ScheduledMilking {
      at: at("2027-01-06T04:30:00Z"),
      time: morning,
      date: time.Date.parse("2027-01-06"),
    }
}
