// Compares the library with a model that lives through the farm's day hour by hour, pouring milk
// into a tank and emptying it. The model shares no code with the library.
import ./entries { Entry }
import ./farm { Farm }
import ./holds { PeriodKey }
import ./names { Name }
import ./samples { birth, collection, daily, dose, hour, hours, milking, waiver }
import ./tank { Breach, Trace }

// The world is small, so that entries often overlap and tie.
type Hour = Int where 0 <= it <= 9
type Cow = daisy | bella
type Reason = birth | pill | jab  // What holds her milk: giving birth, or one of two medicines.
type Fact = treated(Cow, Reason, vet: Hour?) | waived(Cow) | milked(Cow, Cow) | collected

type Step =
  | record(Hour, Fact)
  | correct(pick: u8, Hour, Fact)
  | cancel(pick: u8)
  | set_period(Reason, Hour?)
  | set_second_period(Reason, Hour?)

data Row { id: Text, at: Int, fact: Fact }
data Model { rows: List<Row>, periods: Map<Reason, Int>, second_periods: Map<Reason, Int> }

fn entry_for(at: Int, fact: Fact) -> Entry {
  match fact {
    :treated(cow, :birth, _) => birth(at, cow.name)
    :treated(cow, reason, vet) => dose(at, cow.name, reason.name, vet)
    :waived(cow) => waiver(at, cow.name)
    :milked(first, second) => milking(at, "{first.name} {second.name}")
    :collected => collection(at)
  }
}

fn kind_of(fact: Fact) -> Text {
  match fact {
    :treated(_, :birth, _) => "birth"
    :treated(_, _, _) => "dose"
    :waived(_) => "waiver"
    :milked(_, _) => "milking"
    :collected => "collection"
  }
}

// Takes the steps in both a farm and the model.
fn play(steps: [Step]) -> (Farm, Model) {
  var farm = Farm(), rows = List<Row>(), periods = Map<Reason, Int>()
  var second_periods = Map<Reason, Int>()
  for number, step in steps {
    match step {
      :record(at, fact) => {
        farm.record(Name("e{number}"), entry_for(at, fact))
        rows.push(Row { id: "e{number}", at, fact })
      }
      :correct(pick, at, fact) => if rows.size > 0 {
        edit row = rows[pick % rows.size]
        if kind_of(fact) == kind_of(row.fact) {
          farm.correct(Name(row.id), entry_for(at, fact))
          (row.at, row.fact) = (at, fact)
        } else {
          expect farm.correct(Name(row.id), entry_for(at, fact)) fails :other_kind(_, _, _)
        }
      }
      :cancel(pick) => if rows.size > 0 { farm.cancel(Name(rows.remove(pick % rows.size).id)) }
      :set_period(reason, period) => {
        key: PeriodKey = if reason is :birth { :birth } else { :dose(Name(reason.name)) }
        farm.set_period(key, period.map(count => hours(count)))
        if period is some(count) { periods[reason] = count } else { periods.swap_remove(reason) }
      }
      :set_second_period(reason, period) => if reason is not :birth {
        farm.set_period(:calving(Name(reason.name)), period.map(count => hours(count)))
        second_periods.swap_remove(reason)
        if period is some(count) { second_periods[reason] = count }
      }
    }
  }

  (farm, Model { rows, periods, second_periods })
}

// Every hold that has an end is over before this hour.
const never_hour = 20

// Counts the hours since the cow's first birth or waiver after hour `given`, if she's had one by
// now.
fn Model.since_calving(self, cow: Cow, given: Int, now: Int) -> Int? {
  for at in given + 1..=now {
    for row in @rows.filter(each => each.at == at) {
      if row.fact is :treated(her, :birth, _) | :waived(her) and her == cow { return now - at }
    }
  }

  none
}

// Returns the ids of the doses and births that hold the cow in this hour.
fn Model.holding(self, cow: Cow, now: Int) -> List<Text> {
  @rows.filter_map(row => {
    :treated(treated, reason, vet) = row.fact else return none
    var is_over = @periods.get(reason) is some(period) and now >= row.at + period
    if reason is not :birth and vet is some(longer) and now < row.at + longer { is_over = false }
    if @second_periods.get(reason) is some(second) {
      is_over = is_over and @since_calving(cow, row.at, now) is some(since) and since >= second
    }

    if treated == cow and row.at <= now and not is_over { row.id } else { none }
  })
}

// Returns the ids of the doses and births with no end, where the cow already had one like it.
fn Model.repeats(self) -> List<Text> {
  var awaited = Set<(Cow, Reason)>(), ids = List<Text>()
  for row in @rows.sorted_by(each => (each.at, each.id)) {
    :treated(cow, reason, _) = row.fact else continue
    if @holding(cow, never_hour).has(row.id) and not awaited.add((cow, reason)) { ids.push(row.id) }
  }

  ids
}

// Returns a line for each lot of bad milk: where it ended up, its milking, its cow and its hold.
fn Model.bad_milk(self, only_source: Str?) -> List<Text> {
  repeats = @repeats()
  var tank = List<Text>(), lines = List<Text>()
  for now in 0..=9 {
    rows = @rows.filter(row => row.at == now)
    for row in rows {
      :milked(first, second) = row.fact else continue
      for cow in Cow.all.filter(each => each == first or each == second) {
        sources = @holding(cow, now)
          .filter(id => if only_source is some(only) { id == only } else { not repeats.has(id) })
        tank += sources.map(source => "{row.id} {cow.name} {source}")
      }
    }

    trucks = rows.filter(row => row.fact is :collected)
    for truck in trucks { lines += tank.map(lot => "{truck.id} {lot}") }
    if trucks.size > 0 { tank.clear() }
  }

  (lines + tank.map(lot => "tank {lot}")).sorted()
}

fn lines_of(trace: Trace) -> List<Text> {
  var lines = trace.in_tank.map(breach => "tank {lot_of(breach)}")
  for load in trace.loads {
    expect load.breaches.size > 0 and load.breaches.map(breach => breach.at).is_sorted()
    lines += load.breaches.map(breach => "{load.collection.id} {lot_of(breach)}")
  }

  expect trace.loads.map(load => load.collection.at).is_sorted()
  lines.sorted()
}

fn lot_of(breach: Breach) -> Text { "{breach.milking} {breach.hold.cow} {breach.hold.entry}" }

fn check_traces(farm: Farm, model: Model) {
  expect lines_of(farm.trace()) == model.bad_milk(none)
  for row in model.rows.filter(each => each.fact is :treated(_, _, _)) {
    expect lines_of(farm.trace_entry(Name(row.id))) == model.bad_milk(row.id)
  }
}

fn Model.first_clear_milking(self, cow: Cow, now: Int) -> Int? {
  for at in now..never_hour + 3 {
    if at % 3 == 0 and @holding(cow, at).is_empty() { return at }
  }

  none
}

fn check_status(farm: Farm, model: Model, cow: Cow, now: Hour) {
  var clear_at = Int(now)
  while clear_at < never_hour and model.holding(cow, clear_at).size > 0 { clear_at += 1 }

  match farm.status(Name(cow.name), hour(now)) {
    :clear(_) => expect clear_at == now
    :held(held) => {
      expect held.until() == if clear_at == never_hour { none } else { hour(clear_at) }
      expect model.holding(cow, clear_at - 1).has(held.deciding.entry.key)

      // She's milked every third hour, so that a later hold often covers the next milking.
      back_in = held.back_in(daily("00:00 03:00 06:00 09:00 12:00 15:00 18:00 21:00"))
      expect back_in?.at == model.first_clear_milking(cow, now).map(hour)
    }
  }
}

test "traces agree with a simulated tank" (steps: List<Step>) {
  (farm, model) = play(steps)
  check_traces(farm, model)
}

test "a cow's status agrees with waiting hour by hour" (steps: List<Step>, cow: Cow, now: Hour) {
  (farm, model) = play(steps)
  check_status(farm, model, cow, now)
}

// Generated steps seldom give a medicine both periods, and a cow a dose of it and then a calving.
test "a dry cow's answers agree with the model" (
  periods: (Hour, Hour),
  dosed: Hour,
  vet: Hour?,
  calved: Hour,
  steps: List<Step>,
) {
  set_time_limit(120s)
  start: List<Step> = [
    :set_period(:birth, 1),
    :set_period(:pill, periods.0),
    :set_second_period(:pill, periods.1),
    :record(dosed, :treated(:daisy, :pill, vet)),
    :record(calved, each(Fact.waived(:daisy), Fact.treated(:daisy, :birth, none))),
  ]

  (farm, model) = play(start + steps)
  check_traces(farm, model)
  for now in 0..=9 { check_status(farm, model, :daisy, now) }
}

test "the herd's status has each recorded cow's own" (steps: List<Step>, now: Hour) {
  (farm, model) = play(steps)
  cows = Cow.all.filter(cow => model.rows.any(row => match row.fact {
    :treated(treated, _, _) | :waived(treated) => treated == cow
    :milked(first, second) => first == cow or second == cow
    :collected => false
  }))

  names = cows.map(cow => Name(cow.name)).sorted()
  expect farm.herd_status(hour(now)) == names.map(name => (name, farm.status(name, hour(now))))
}

test "the order of entry changes no answer" (steps: List<Step>, cow: Cow, now: Hour) {
  (farm, model) = play(steps)
  var backward = Farm()
  for key, period in farm.periods { backward.set_period(key, period) }
  for row in reverse model.rows { backward.record(Name(row.id), entry_for(row.at, row.fact)) }
  expect backward.trace() == farm.trace()
  expect backward.status(Name(cow.name), hour(now)) == farm.status(Name(cow.name), hour(now))
}
