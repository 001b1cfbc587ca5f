import ./samples { daily, hold, hour }

fn held(deciding: Hold, holds: [Hold], later: [Hold] = []) -> Status {
  :held(Withholding { deciding, holds, later })
}

test "a cow with no holds is clear" { expect status_of([], hour(0)) == :clear(none) }

test "of overlapping holds, the one that ends last decides, even if it began first" {
  long = hold("long", 0, 100)
  short = hold("short", 10, 20)
  expect status_of([short, long], hour(15)) == held(long, [long, short])
  expect status_of([short, long], hour(30)) == held(long, [long])
  expect status_of([short, long], hour(100)) == :clear(long)
}

test "a later dose extends the wait if it leaves no gap" {
  first = hold("first", 0, 10)
  touching = hold("touching", 10, 10)
  apart = hold("apart", 21, 10)
  expect status_of([apart, touching, first], hour(5)) == held(touching, [first, touching], [apart])
  expect status_of([apart, touching, first], hour(20)) == :clear(touching)
}

test "a dose that hasn't been given yet holds nothing" {
  expect status_of([hold("later", 10, each(5, none))], hour(9)) == :clear(none)
}

test "an unknown period outlasts every known one" {
  unknown = hold("unknown", 5, none)
  known = hold("known", 0, 1000)
  expect status_of([unknown, known], hour(each(0, 6))) == held(unknown, [known, unknown])
  expect status_of([unknown, known], hour(2000)) == held(unknown, [unknown])
}

test "the reason for a tie doesn't depend on the order of entry" {
  a = hold("a", 0, 10)
  b = hold("b", 0, 10)
  expect status_of([a, b], hour(5)) == held(a, [a, b])
  expect status_of([b, a], hour(5)) == held(a, [a, b])
  expect status_of([b, a], hour(10)) == status_of([a, b], hour(10))
}

test "of holds that end together, the reason is the one that began first" {
  early = hold("z", 0, 10)
  late = hold("a", 4, 6)
  expect status_of([late, early], hour(5)) == held(early, [early, late])
  expect status_of([late, early], hour(10)) == :clear(early)
}

// Returns when a cow who's held at hour 0 goes back in, with milkings at hours 6, 18, 30 and so on.
fn back_in_at(holds: [Hold]) -> Moment? {
  :held(withholding) = status_of(holds, hour(0)) else panic("she's held")
  withholding.back_in(daily("06:00 18:00"))?.at
}

test "she goes back in at the first milking from the end of her wait, if it has one" {
  expect back_in_at([hold("d1", 0, each(7, 18))]) == hour(18)
  expect back_in_at([hold("d1", 0, 5), hold("d2", 5, 14)]) == hour(30)
  expect back_in_at([hold("d1", 0, none)]) is none
}

test "she doesn't go back in at a milking that a later hold covers" {
  first = hold("d1", 0, 8)
  expect back_in_at([first, hold("d2", each(9, 18), 12)]) == hour(30)
  expect back_in_at([hold("d3", 25, 10), hold("d2", 10, 10), first]) == hour(42)
  expect back_in_at([first, hold("d2", each(9, 18), none)]) is none
}

test "a later hold that misses her milking doesn't move it" {
  (start, period) = each((9, 9), (18, 0), (19, 100))
  expect back_in_at([hold("d1", 0, 8), hold("d2", start, period)]) == hour(18)
  expect back_in_at([hold("d1", 0, 8), hold("d2", 19, none)]) == hour(18)
}

type Hour = Int where 0 <= it <= 12

test "agrees with a walk through the hours" (spans: List<(Hour, Hour?)>, now: Hour) {
  holds = List.filled_by(spans.size, i => hold("d{i}", spans[i].0, spans[i].1))

  // Every known hold is over by hour 24.
  var clear_at = Int(now), met = Set<Text>()
  while clear_at <= 25 {
    var is_covered = false
    for i, (start, period) in spans {
      if start <= clear_at < start + (period else 99) {
        met.add("d{i}")
        is_covered = true
      }
    }

    if not is_covered { break }
    clear_at += 1
  }

  match status_of(holds, hour(now)) {
    :clear(last) => {
      expect clear_at == now
      ends = spans.filter_map(((start, period)) => start + try period).filter(end => end <= now)
      expect last?.end() == ends.max().map(hour)
    }
    :held(held) => {
      expect clear_at > now
      expect held.until() == if clear_at > 25 { none } else { hour(clear_at) }
      expect held.holds.map(each => each.entry.key).sorted() == met.keys().sorted()
    }
  }
}
