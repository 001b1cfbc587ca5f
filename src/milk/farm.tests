import ./samples { birth, collection, dose, hour, hours, milking, waiver }

// Returns a farm with these entries, where penicillin's period is 48 hours and a birth's is 96.
fn farm_with(entries: [(Str, Entry)]) -> Farm {
  var farm = Farm()
  farm.set_period(:dose(Name("penicillin")), hours(48))
  farm.set_period(:birth, hours(96))
  for (id, entry) in entries { farm.record(Name(id), entry) }
  farm
}

fn Farm.summary(self, cow: Str, at: Int) -> Text {
  :held(held) = @status(Name(cow), hour(at)) else return "clear"
  end = held.until() else return "held by {held.deciding.entry}"
  "held by {held.deciding.entry} until {(end - hour(0)) / 1h}"
}

test "an empty farm still answers" {
  expect Farm().summary("daisy", 0) == "clear"
  expect Farm().herd_status(hour(0)).is_empty()
  expect Farm().trace() == Trace { loads: [], in_tank: [] }
}

test "doses and births hold only their own cow" {
  farm = farm_with([
    ("d1", dose(10, "Daisy", "Penicillin")),
    ("b1", birth(0, "daisy")),
    ("d2", dose(10, "bella", "penicillin")),
    ("m1", milking(5, "clover")),
  ])
  expect farm.summary("daisy", 20) == "held by b1 until 96"
  expect farm.summary("bella", 20) == "held by d2 until 58"
  expect farm.summary("clover", 20) == "clear"
}

test "an unknown medicine holds the cow until its period is supplied" {
  var farm = farm_with([("d1", dose(10, "daisy", "new"))])
  expect farm.summary("daisy", 100_000) == "held by d1"
  farm.set_period(:dose(Name("new")), hours(5))
  expect farm.summary("daisy", 14) == "held by d1 until 15"
  expect farm.summary("daisy", 15) == "clear"
  farm.set_period(:dose(Name("new")), none)
  expect farm.summary("daisy", 15) == "held by d1"
}

test "a birth with no period holds the cow, even if a medicine is called birth" {
  var farm = Farm()
  farm.set_period(:dose(Name("birth")), hours(1))
  farm.record(Name("b1"), birth(0, "daisy"))
  expect farm.summary("daisy", 100_000) == "held by b1"
}

test "a correction moves a hold to the right cow, and canceling lifts it" {
  var farm = farm_with([("d1", dose(10, "daisy", "penicillin"))])
  farm.correct(Name("d1"), dose(12, "bella", "penicillin"))
  expect farm.summary("daisy", 20) == "clear"
  expect farm.summary("bella", 20) == "held by d1 until 60"
  farm.cancel(Name("d1"))
  expect farm.summary("bella", 20) == "clear"
}

test "a correction drops a vet's period, since its caller says outright that there's none" {
  var farm = farm_with([("d1", dose(10, "daisy", "penicillin", 100))])
  farm.correct(Name("d1"), dose(12, "daisy", "penicillin", none))
  expect farm.summary("daisy", 20) == "held by d1 until 60"
}

test "an id can't be used twice, and only what's there can be corrected or canceled" {
  before = farm_with([("d1", dose(10, "daisy", "penicillin"))])
  var farm = copy before
  expect farm.record(Name("D1"), birth(0, "bella")) fails :id_in_use(_)
  expect farm.correct(Name("d2"), birth(0, "bella")) fails :no_such_entry(_)
  expect farm.cancel(Name("d2")) fails :no_such_entry(_)
  expect farm == before
}

test "a correction to another kind is refused, with the id and both kinds" {
  kinds: List<(Str, Entry)> = [
    ("dose", dose(1, "daisy", "penicillin")),
    ("birth", birth(2, "daisy")),
    ("milking", milking(3, "daisy")),
    ("collection", collection(4)),
    ("waiver", waiver(5, "daisy")),
  ]

  (recorded, entry) = kinds[each(0..5)]
  (given, correction) = kinds[each(0..5)]
  before = farm_with([("e1", entry)])
  var farm = copy before
  if given == recorded {
    expect farm.correct(Name("E1"), correction) succeeds
  } else {
    expect farm.correct(Name("E1"), correction) fails refusal
      and "{refusal}" == "entry e1 is a {recorded}, so it can't be corrected to a {given}"
  }

  expect farm == before
}

fn named(trace: Trace) -> Text { trace.loads.map(load => load.collection.id.key).join(" ") }

// Daisy is milked before every truck but c3. No dose has been entered yet.
fn milked_farm() -> Farm {
  farm_with([
    ("m1", milking(6, "daisy bella")),
    ("c1", collection(12)),
    ("m2", milking(18, "daisy bella")),
    ("c2", collection(24)),
    ("m3", milking(30, "bella")),
    ("c3", collection(36)),
    ("m4", milking(54, "daisy bella")),
    ("c4", collection(72)),
    ("m5", milking(78, "daisy bella")),
    ("c5", collection(84)),
    ("m6", milking(90, "daisy")),
  ])
}

test "a late dose names the trucks that carried her milk, and no others" {
  var farm = milked_farm()
  expect named(farm.trace()) == ""

  // The hold lasts from 10 to 58. c1 and c3 came during it without that milk, and c4 came after it.
  farm.record(Name("late"), dose(10, "daisy", "penicillin"))
  expect named(farm.trace()) == "c2 c4"
  expect farm.trace_entry(Name("late")) == farm.trace()
  expect farm.trace().in_tank.is_empty()
}

test "an invisible character doesn't make a second Daisy" {
  typed = each("daisy\u{200b}", "\u{feff}daisy", "dai\u{ad}sy")
  farm = farm_with([
    ("d1", dose(10, "daisy", "penicillin")),
    ("m1", milking(18, "{typed} bella")),
    ("c1", collection(24)),
  ])
  expect farm.summary(typed, 18) == "held by d1 until 58"
  expect named(farm.trace()) == "c1"
}

test "an unknown period affects all her later milk, until it's supplied" {
  var farm = milked_farm()
  farm.record(Name("late"), dose(10, "daisy", "new"))
  expect named(farm.trace()) == "c2 c4 c5"
  expect farm.trace().in_tank.map(breach => breach.milking) == [Name("m6")]
  farm.set_period(:dose(Name("new")), hours(44))
  expect named(farm.trace()) == "c2"
}

test "a medicine with no period is listed by its first dose, and hides no other hold" {
  var farm = milked_farm()
  farm.record(Name("again"), dose(20, "daisy", "new"))
  farm.record(Name("first"), dose(10, "daisy", "new"))
  farm.record(Name("other"), dose(80, "daisy", "spray"))
  farm.record(Name("pen"), dose(80, "daisy", "penicillin"))
  expect named(farm.trace()) == "c2 c4 c5"
  expect farm.trace().in_tank.map(breach => breach.hold.entry.key) == ["first", "other", "pen"]
  expect named(farm.trace_entry(Name("again"))) == "c4 c5"

  // Once the period is known, each dose has an end of its own.
  farm.set_period(:dose(Name("new")), hours(96))
  expect farm.trace().in_tank.map(breach => breach.hold.entry.key)
    == ["again", "first", "other", "pen"]
}

test "one entry's trace leaves out other holds, but not the trucks that they share" {
  var farm = milked_farm()
  farm.record(Name("b1"), birth(-60, "bella"))
  farm.record(Name("late"), dose(10, "daisy", "penicillin"))
  expect named(farm.trace()) == "c1 c2 c3 c4"
  expect named(farm.trace_entry(Name("b1"))) == "c1 c2 c3"
  expect named(farm.trace_entry(Name("late"))) == "c2 c4"
  expect farm.trace_entry(Name("m1")) fails :not_dose_or_birth(_)
  expect farm.trace_entry(Name("nothing")) fails :no_such_entry(_)
}

test "a corrected collection or milking moves the blame" {
  var farm = milked_farm()
  farm.record(Name("late"), dose(10, "daisy", "penicillin"))
  farm.cancel(Name("c2"))
  expect named(farm.trace()) == "c3 c4"
  farm.record(Name("forgotten"), collection(60))
  expect named(farm.trace()) == "c3 forgotten"
  farm.correct(Name("m2"), milking(18, "bella"))
  expect named(farm.trace()) == "forgotten"
}

// Returns a farm where the medicine "tube" holds for 100 hours, or until 10 after her calving.
fn dry_farm(entries: [(Str, Entry)]) -> Farm {
  var farm = farm_with(entries)
  farm.set_period(:dose(Name("tube")), hours(100))
  farm.set_period(:calving(Name("tube")), hours(10))
  farm
}

// Returns the ending of d1, a dose that Daisy was given at hour 0.
fn Farm.ending(self) -> Ending {
  :held(held) = @status(Name("daisy"), hour(0)) else panic("she's held")
  (held.holds.first_where(hold => hold.entry == Name("d1")) else panic("d1 holds her")).ending
}

test "a dry-cow dose ends at the later of its two ends, and a tie goes to the first period" {
  (calved, ending) = each(
    (1, Ending.at(hour(100), :period)),
    (90, Ending.at(hour(100), :period)),
    (91, Ending.at(hour(101), :birth(Name("b1")))),
    (500, Ending.at(hour(510), :birth(Name("b1")))),
  )
  expect dry_farm([("d1", dose(0, "daisy", "tube")), ("b1", birth(calved, "daisy"))]).ending()
    == ending
}

test "her calving is her first birth after the dose, and moves when that's corrected" {
  var farm = dry_farm([
    ("d1", dose(0, "daisy", "tube")),
    ("before", birth(-1, "daisy")),
    ("during", birth(0, "daisy")),
    ("other", birth(150, "bella")),
  ])
  expect farm.ending() == :calving_awaited

  for (id, at) in [("a", 300), ("c", 200), ("b", 200)] { farm.record(Name(id), birth(at, "daisy")) }
  expect farm.ending() == :at(hour(210), :birth(Name("b")))
  farm.correct(Name("b"), birth(400, "daisy"))
  expect farm.ending() == :at(hour(210), :birth(Name("c")))
  farm.cancel(Name("c"))
  expect farm.ending() == :at(hour(310), :birth(Name("a")))
}

test "a second period doesn't make up for an unknown first one" {
  var farm = dry_farm([("d1", dose(0, "daisy", "tube"))])
  if each(true, false) { farm.record(Name("b1"), birth(5, "daisy")) }
  farm.set_period(:dose(Name("tube")), none)
  expect farm.ending() == :period_unknown
}

test "with periods of 0, a dry-cow dose holds until the very moment of her calving" {
  var farm = farm_with([("d1", dose(0, "daisy", "tube"))])
  for key in [PeriodKey.birth, :dose(Name("tube")), :calving(Name("tube"))] {
    farm.set_period(key, hours(0))
  }

  expect farm.summary("daisy", 100_000) == "held by d1"
  farm.record(Name("b1"), birth(50, "daisy"))
  expect farm.summary("daisy", 49) == "held by d1 until 50"
  expect farm.summary("daisy", 50) == "clear"
}

test "a waiver stands in for her calving, so both periods still run" {
  (waived, ending) = each(
    (0, Ending.calving_awaited),
    (90, Ending.at(hour(100), :period)),
    (91, Ending.at(hour(101), :waiver(Name("w1")))),
  )
  expect dry_farm([("d1", dose(0, "daisy", "tube")), ("w1", waiver(waived, "daisy"))]).ending()
    == ending
}

test "of a birth and a waiver, the earlier is her calving, and of a tie the first id" {
  var farm = dry_farm([("d1", dose(0, "daisy", "tube")), ("b", birth(200, "daisy"))])
  farm.record(Name("c"), waiver(200, "daisy"))
  expect farm.ending() == :at(hour(210), :birth(Name("b")))
  farm.record(Name("a"), waiver(200, "daisy"))
  expect farm.ending() == :at(hour(210), :waiver(Name("a")))
  farm.correct(Name("c"), waiver(199, "daisy"))
  expect farm.ending() == :at(hour(209), :waiver(Name("c")))
}

test "a waiver holds nothing, and lifts no other kind of hold" {
  var farm = dry_farm([
    ("d1", dose(0, "daisy", "penicillin")),
    ("d2", dose(0, "bella", "new")),
    ("b1", birth(0, "clover")),
  ])
  for cow in ["daisy", "bella", "clover", "fern"] { farm.record(Name(cow), waiver(1, cow)) }
  expect farm.summary("daisy", 1) == "held by d1 until 48"
  expect farm.summary("bella", 1) == "held by d2"
  expect farm.summary("clover", 1) == "held by b1 until 96"
  expect farm.status(Name("fern"), hour(1)) == :clear(none)
}

test "a vet's period sets the end only if it ends after the label's" {
  (medicine, calved, vet, ending) = each(
    ("penicillin", 1, 0, Ending.at(hour(48), :period)),
    ("penicillin", 1, 48, Ending.at(hour(48), :period)),
    ("penicillin", 1, 49, Ending.at(hour(49), :vet)),
    ("tube", 200, 210, Ending.at(hour(210), :birth(Name("b1")))),
    ("tube", 200, 211, Ending.at(hour(211), :vet)),
    ("tube", 0, 211, Ending.calving_awaited),
    ("new", 1, 211, Ending.period_unknown),
  )
  farm = dry_farm([("d1", dose(0, "daisy", medicine, vet)), ("b1", birth(calved, "daisy"))])
  expect farm.ending() == ending
}

test "the longest periods after the latest times aren't cut short" {
  latest: Time = Moment.from_seconds(253_402_300_799)
  longest: Period = 24h * 3_652_425
  var farm = dry_farm([("d1", dose(0, "daisy", "tube", 24 * 3_652_425))])
  farm.record(Name("w1"), Entry { at: latest, event: :waiver(Name("daisy")) })
  expect farm.ending() is :at(end, :vet) and end - hour(0) == longest
  farm.set_period(:calving(Name("tube")), longest)
  expect farm.ending() is :at(end, :waiver(_)) and end - latest == longest
}

fn Farm.outside(self, herd: Str) -> List<Text> {
  @unlisted(Set.of(herd.words().map(cow => Name(cow)))).map(each => "{each.cow} {each.entry}")
}

test "each unlisted cow comes with her earliest entry, and of a tie the first id" {
  var farm = farm_with([
    ("m2", milking(9, "daisy dasy zara")),
    ("m1", milking(9, "dasy")),
    ("x1", birth(8, "zara")),
    ("d1", dose(20, "017", "penicillin")),
    ("c1", collection(0)),
  ])
  expect farm.outside("DAISY 17") == ["017 d1", "dasy m1", "zara x1"]
  expect farm.outside("") == ["017 d1", "daisy m2", "dasy m1", "zara x1"]

  farm.correct(Name("d1"), dose(20, "17", "penicillin"))
  farm.cancel(Name("m1"))
  expect farm.outside("daisy 17 zara") == ["dasy m2"]
  expect farm.outside("daisy 17 zara dasy").is_empty()
}

fn Farm.ahead_of(self, now: Moment) -> List<Text> { @future_entries(now).map(id => id.key) }

test "entries more than 7 days ahead are found, in order of time and then id" {
  var farm = farm_with([
    ("m1", milking(200, "daisy")),
    ("c1", collection(200)),
    ("x1", birth(169, "daisy")),
    ("d1", dose(168, "daisy", "penicillin")),
    ("old", collection(-200)),
  ])
  expect farm.ahead_of(hour(0)) == ["x1", "c1", "m1"]
  expect farm.ahead_of(hour(0) - 1us) == ["d1", "x1", "c1", "m1"]

  farm.correct(Name("m1"), milking(0, "daisy"))
  farm.cancel(Name("x1"))
  expect farm.ahead_of(hour(0)) == ["c1"]
}
