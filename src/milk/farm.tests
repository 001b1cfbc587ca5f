import ./samples { birth, dose, hour, hours, milking }

// Returns a farm with these entries, where penicillin's period is 48 hours and a birth's is 96.
fn farm_with(entries: [(Str, Entry)]) -> Farm {
  var farm = Farm()
  farm.set_period(:dose(Name("penicillin")), hours(48))
  farm.set_period(:birth, hours(96))
  for (id, entry) in entries { farm.record(Name(id), entry) }
  farm
}

fn Farm.summary(self, cow: Str, at: Int) -> Text {
  :held(held) = @status(Name(cow), hour(at)) else return "clear"
  end = held.until() else return "held by {held.deciding.entry}"
  "held by {held.deciding.entry} until {(end - hour(0)) / 1h}"
}

test "doses and births hold only their own cow" {
  farm = farm_with([
    ("d1", dose(10, "Daisy", "Penicillin")),
    ("b1", birth(0, "daisy")),
    ("d2", dose(10, "bella", "penicillin")),
    ("m1", milking(5, "clover")),
  ])
  expect farm.summary("daisy", 20) == "held by b1 until 96"
  expect farm.summary("bella", 20) == "held by d2 until 58"
  expect farm.summary("clover", 20) == "clear"
}

test "an unknown medicine holds the cow until its period is supplied" {
  var farm = farm_with([("d1", dose(10, "daisy", "new"))])
  expect farm.summary("daisy", 100_000) == "held by d1"
  farm.set_period(:dose(Name("new")), hours(5))
  expect farm.summary("daisy", 14) == "held by d1 until 15"
  expect farm.summary("daisy", 15) == "clear"
  farm.set_period(:dose(Name("new")), none)
  expect farm.summary("daisy", 15) == "held by d1"
}

test "a birth with no period holds the cow, even if a medicine is called birth" {
  var farm = Farm()
  farm.set_period(:dose(Name("birth")), hours(1))
  farm.record(Name("b1"), birth(0, "daisy"))
  expect farm.summary("daisy", 100_000) == "held by b1"
}

test "a correction moves a hold to the right cow, and canceling lifts it" {
  var farm = farm_with([("d1", dose(10, "daisy", "penicillin"))])
  farm.correct(Name("d1"), dose(12, "bella", "penicillin"))
  expect farm.summary("daisy", 20) == "clear"
  expect farm.summary("bella", 20) == "held by d1 until 60"
  farm.cancel(Name("d1"))
  expect farm.summary("bella", 20) == "clear"
}

test "an id can't be used twice, and only what's there can be corrected or canceled" {
  before = farm_with([("d1", dose(10, "daisy", "penicillin"))])
  var farm = copy before
  expect farm.record(Name("D1"), birth(0, "bella")) fails :id_in_use(_)
  expect farm.correct(Name("d2"), birth(0, "bella")) fails :no_such_entry(_)
  expect farm.cancel(Name("d2")) fails :no_such_entry(_)
  expect farm == before
}
