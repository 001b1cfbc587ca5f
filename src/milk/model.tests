// Compares the library with a model that lives through the farm's day hour by hour, pouring milk
// into a tank and emptying it. The model shares no code with the library.
import ./entries { Entry }
import ./farm { Farm }
import ./holds { PeriodKey }
import ./names { Name }
import ./samples { birth, collection, dose, hour, hours, milking }
import ./tank { Breach, Trace }

// The world is small, so that entries often overlap and tie.
type Hour = Int where 0 <= it <= 9
type Cow = daisy | bella
type Reason = calving | pill | jab
type Fact = treated(Cow, Reason) | milked(Cow, Cow) | collected

type Step =
  | record(Hour, Fact)
  | correct(pick: u8, Hour, Fact)
  | cancel(pick: u8)
  | set_period(Reason, Hour?)

data Row { id: Text, at: Int, fact: Fact }
data Model { rows: List<Row>, periods: Map<Reason, Int> }

fn entry_for(at: Int, fact: Fact) -> Entry {
  match fact {
    :treated(cow, :calving) => birth(at, cow.name)
    :treated(cow, reason) => dose(at, cow.name, reason.name)
    :milked(first, second) => milking(at, "{first.name} {second.name}")
    :collected => collection(at)
  }
}

fn kind_of(fact: Fact) -> Text {
  match fact {
    :treated(_, :calving) => "birth"
    :treated(_, _) => "dose"
    :milked(_, _) => "milking"
    :collected => "collection"
  }
}

// Takes the steps in both a farm and the model.
fn play(steps: [Step]) -> (Farm, Model) {
  var farm = Farm(), rows = List<Row>(), periods = Map<Reason, Int>()
  for number, step in steps {
    match step {
      :record(at, fact) => {
        farm.record(Name("e{number}"), entry_for(at, fact))
        rows.push(Row { id: "e{number}", at, fact })
      }
      :correct(pick, at, fact) => if rows.size > 0 {
        edit row = rows[pick % rows.size]
        if kind_of(fact) == kind_of(row.fact) {
          farm.correct(Name(row.id), entry_for(at, fact))
          (row.at, row.fact) = (at, fact)
        } else {
          expect farm.correct(Name(row.id), entry_for(at, fact)) fails :other_kind(_, _, _)
        }
      }
      :cancel(pick) => if rows.size > 0 { farm.cancel(Name(rows.remove(pick % rows.size).id)) }
      :set_period(reason, period) => {
        key: PeriodKey = if reason is :calving { :birth } else { :dose(Name(reason.name)) }
        farm.set_period(key, period.map(count => hours(count)))
        if period is some(count) { periods[reason] = count } else { periods.swap_remove(reason) }
      }
    }
  }

  (farm, Model { rows, periods })
}

// Returns the ids of the doses and births that hold the cow in this hour.
fn Model.holding(self, cow: Cow, now: Int) -> List<Text> {
  @rows.filter_map(row => {
    :treated(treated, reason) = row.fact else return none
    is_over = @periods.get(reason) is some(period) and now >= row.at + period
    if treated == cow and row.at <= now and not is_over { row.id } else { none }
  })
}

// Returns the ids of the doses and births for which the cow was already awaiting a period.
fn Model.repeats(self) -> List<Text> {
  var awaited = Set<(Cow, Reason)>(), ids = List<Text>()
  for row in @rows.sorted_by(each => (each.at, each.id)) {
    :treated(cow, reason) = row.fact else continue
    if not @periods.has(reason) and not awaited.add((cow, reason)) { ids.push(row.id) }
  }

  ids
}

// Returns a line for each lot of bad milk: where it ended up, its milking, its cow and its hold.
fn Model.bad_milk(self, only_source: Str?) -> List<Text> {
  repeats = @repeats()
  var tank = List<Text>(), lines = List<Text>()
  for now in 0..=9 {
    rows = @rows.filter(row => row.at == now)
    for row in rows {
      :milked(first, second) = row.fact else continue
      for cow in Cow.all.filter(each => each == first or each == second) {
        sources = @holding(cow, now)
          .filter(id => if only_source is some(only) { id == only } else { not repeats.has(id) })
        tank += sources.map(source => "{row.id} {cow.name} {source}")
      }
    }

    trucks = rows.filter(row => row.fact is :collected)
    for truck in trucks { lines += tank.map(lot => "{truck.id} {lot}") }
    if trucks.size > 0 { tank.clear() }
  }

  (lines + tank.map(lot => "tank {lot}")).sorted()
}

fn lines_of(trace: Trace) -> List<Text> {
  var lines = trace.in_tank.map(breach => "tank {lot_of(breach)}")
  for load in trace.loads {
    expect load.breaches.size > 0 and load.breaches.map(breach => breach.at).is_sorted()
    lines += load.breaches.map(breach => "{load.collection.id} {lot_of(breach)}")
  }

  expect trace.loads.map(load => load.collection.at).is_sorted()
  lines.sorted()
}

fn lot_of(breach: Breach) -> Text { "{breach.milking} {breach.hold.cow} {breach.hold.entry}" }

test "traces agree with a simulated tank" (steps: List<Step>) {
  (farm, model) = play(steps)
  expect lines_of(farm.trace()) == model.bad_milk(none)
  for row in model.rows.filter(each => each.fact is :treated(_, _)) {
    expect lines_of(farm.trace_entry(Name(row.id))) == model.bad_milk(row.id)
  }
}

test "a cow's status agrees with waiting hour by hour" (steps: List<Step>, cow: Cow, now: Hour) {
  (farm, model) = play(steps)

  // Every known hold is over by hour 18.
  var clear_at = Int(now)
  while clear_at < 20 and model.holding(cow, clear_at).size > 0 { clear_at += 1 }

  match farm.status(Name(cow.name), hour(now)) {
    :clear(_) => expect clear_at == now
    :held(held) => {
      expect held.until() == if clear_at == 20 { none } else { hour(clear_at) }
      expect model.holding(cow, clear_at - 1).has(held.deciding.entry.key)
    }
  }
}

test "the herd's status has each recorded cow's own" (steps: List<Step>, now: Hour) {
  (farm, model) = play(steps)
  cows = Cow.all.filter(cow => model.rows.any(row => match row.fact {
    :treated(treated, _) => treated == cow
    :milked(first, second) => first == cow or second == cow
    :collected => false
  }))

  names = cows.map(cow => Name(cow.name)).sorted()
  expect farm.herd_status(hour(now)) == names.map(name => (name, farm.status(name, hour(now))))
}

test "the order of entry changes no answer" (steps: List<Step>, cow: Cow, now: Hour) {
  (farm, model) = play(steps)
  var backward = Farm()
  for key, period in farm.periods { backward.set_period(key, period) }
  for row in reverse model.rows { backward.record(Name(row.id), entry_for(row.at, row.fact)) }
  expect backward.trace() == farm.trace()
  expect backward.status(Name(cow.name), hour(now)) == farm.status(Name(cow.name), hour(now))
}
