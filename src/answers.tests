// Works out all that the command should print for drawn files, by living through them hour by hour.
// It shares no code with the program.
import ./drawn { Drawn, Row, days, kind_of, last_entry_hour, longest_period, minute_text }

data Treatment { id: Text, cow: Text, cause: Text, start: Int, end: Int, why: Text }

// The end of a hold that has none, which is after every other.
const no_end = last_entry_hour + longest_period + 1

// Returns the cow's doses and births, in order of their starts and then their ids.
fn treatments(farm: Drawn, cow: Str) -> List<Treatment> {
  hers = farm.rows.filter_map(row => {
    :treated(treated, cause, vet) = row.fact else return none
    if treated != cow { return none }
    possible = ends(farm, cow, cause, row.at, vet)
    end = possible.map(each => each.0).max() else panic("there's always one")
    why = possible.filter(each => each.0 == end)[0].1
    Treatment { id: row.id, cow, cause, start: row.at, end, why }
  })

  hers.sorted_by(each => (each.start, each.id))
}

// Returns each time that a hold has to last until, with the words for it, in the order for ties.
fn ends(farm: Drawn, cow: Str, cause: Str, start: Int, vet: Int?) -> List<(Int, Text)> {
  first = farm.periods.get(cause) else return [(no_end, "")]
  var all: List<(Int, Text)> = [(start + first, "")]
  if farm.second_periods.get(cause) is some(second) {
    row = calving(farm, cow, start) else return [(no_end, "")]
    all.push((row.at + second, ", after {kind_of(row.fact)} {row.id}"))
  }

  if vet is some(period) { all.push((start + period, ", vet's period")) }
  all
}

// Waits from the hour after a dose for the cow's birth or waiver.
fn calving(farm: Drawn, cow: Str, dosed: Int) -> Row? {
  for now in dosed + 1..=last_entry_hour {
    for row in farm.rows.filter(each => each.at == now).sorted_by(each => each.id) {
      if row.fact is :treated(her, "birth", _) | :waived(her) and her == cow { return row }
    }
  }

  none
}

pub fn cows(farm: Drawn) -> List<Text> {
  var names = Set<Text>()
  for row in farm.rows {
    if row.fact is :treated(cow, _, _) | :waived(cow) { names.add(cow) }
    if row.fact is :milked(milked) { names.extend(milked) }
  }

  names.keys().sorted()
}

// Returns what's printed in place of an answer when these are the listed cows.
pub fn unlisted(farm: Drawn, herd: [Text]) -> Text {
  rows = farm.rows.sorted_by(row => (row.at, row.id))
  var text = ""
  for cow in cows(farm).filter(each => not herd.has(each)) {
    first = rows.filter(row => match row.fact {
      :treated(treated, _, _) | :waived(treated) => treated == cow
      :milked(milked) => milked.has(cow)
      :collected => false
    })[0]

    text += "milk: {cow} isn't in the herd, but {kind_of(first.fact)} {first.id} names her\n"
  }

  text
}

pub fn warnings(farm: Drawn, clock_hour: Int) -> Text {
  unmilked = cows(farm)
    .filter(cow => not farm.rows.any(row => row.fact is :milked(milked) and milked.has(cow)))
    .map(cow => "milk: warning: {cow} is in no milking, so check how her name is spelled\n")

  future = farm.rows
    .filter(row => row.at - clock_hour > 168)
    .sorted_by(row => (row.at, row.id))
    .map(
      row => "milk: warning: {kind_of(row.fact)} {row.id} is dated in the future, at {farm.utc_stamp(row.at)}\n"
    )

  (unmilked + future).join("")
}

// Returns the warnings that a trace adds to those, for the trucks in its answer.
pub fn trucks_to_come(farm: Drawn, only_source: Str?, clock_hour: Int) -> Text {
  answer = trace(farm, only_source)
  farm.rows
    .filter(row => row.at > clock_hour and answer.contains("\ncollection {row.id} at "))
    .sorted_by(row => (row.at, row.id))
    .map(row => not_come(row.id))
    .join("")
}

pub fn not_come(id: Str) -> Text {
  "milk: warning: collection {id} hasn't come yet, so its milk may still be in the tank\n"
}

pub fn status(farm: Drawn, cow: Str, now: Int) -> Text {
  hers = treatments(farm, cow)
  var clear_at = now, met = Set<Text>()
  while hers.any(each => each.start <= clear_at < each.end) {
    met.extend(hers.filter(each => each.start <= clear_at < each.end).map(each => each.id))
    clear_at += 1
  }

  if clear_at == now {
    latest = hers.map(each => each.end).filter(end => end <= now).max() else return "{cow}: clear\n"
    return "{cow}: clear, after {span(farm, hers.filter(each => each.end == latest)[0])}\n"
  }

  deciding = hers.filter(each => each.end == clear_at)[0]
  "{cow}: HELD {until(farm, deciding)}, by {reason(deciding)}\n"
    + hers.filter(each => met.has(each.id)).map(each => "  {span(farm, each)}\n").join("")
    + back_in(farm, hers, now)
}

// Goes to each milking from now on, and returns the line for the first at which nothing holds her.
fn back_in(farm: Drawn, hers: [Treatment], now: Int) -> Text {
  for index, day in days {
    for minute in farm.milking_minutes.sorted() {
      second = ((index - 1) * 1440 + minute - farm.offset_minutes) * 60
      hour = (second - farm.seconds).floor_div(3600)
      is_held = hers.any(each => each.start <= hour and (each.end == no_end or hour < each.end))
      if hour >= now and not is_held {
        return "  back in at the {minute_text(minute)} milking on {day}\n"
      }
    }
  }

  ""
}

// Returns those of a cow's doses and births that a trace follows, in order of their ids.
fn traced(hers: [Treatment], only_source: Str?) -> List<Treatment> {
  if only_source is some(id) { return hers.filter(each => each.id == id) }
  endless = hers.filter(each => each.end == no_end)
  hers
    .filter(each => each.end != no_end or endless.filter(one => one.cause == each.cause)[0] == each)
    .sorted_by(each => each.id)
}

pub fn trace(farm: Drawn, only_source: Str?) -> Text {
  herd = Map.of(cows(farm), cow => (cow, traced(treatments(farm, cow), only_source)))
  var tank = "", text = "", affected = 0
  for now in 0..=last_entry_hour {
    rows = farm.rows.filter(row => row.at == now).sorted_by(row => row.id)
    for row in rows {
      :milked(milked) = row.fact else continue
      for cow in Set.of(milked).keys().sorted() {
        for each in herd[cow] {
          if each.start <= now < each.end {
            tank += "  {cow} in milking {row.id} at {farm.utc_stamp(now)}, "
            tank += "held by {reason(each)} {until(farm, each)}\n"
          }
        }
      }
    }

    trucks = rows.filter(row => row.fact is :collected)
    if trucks.is_empty() or tank.is_empty() { continue }
    for truck in trucks {
      text += "collection {truck.id} at {farm.utc_stamp(now)}\n{tank}"
    }

    affected += trucks.size
    tank = ""
  }

  if not tank.is_empty() { text += "STILL IN THE TANK\n{tank}" }
  "{affected} {if affected == 1 { "collection" } else { "collections" }} affected\n{text}"
}

fn reason(each: Treatment) -> Text {
  if each.cause == "birth" { "birth {each.id}" } else { "dose {each.id} ({each.cause}{each.why})" }
}

fn until(farm: Drawn, each: Treatment) -> Text {
  if each.end != no_end { return "until {farm.utc_stamp(each.end)}" }
  if farm.periods.has(each.cause) {
    "until her calving is entered"
  } else {
    "until its period is known"
  }
}

fn span(farm: Drawn, each: Treatment) -> Text {
  "{reason(each)} from {farm.utc_stamp(each.start)} {until(farm, each)}"
}
