import ./samples { hold, hour }

fn held(deciding: Hold, holds: [Hold]) -> Status { :held(Withholding { deciding, holds }) }

test "a cow with no holds is clear" { expect status_of([], hour(0)) == :clear(none) }

test "of overlapping holds, the one that ends last decides, even if it began first" {
  long = hold("long", 0, 100)
  short = hold("short", 10, 20)
  expect status_of([short, long], hour(15)) == held(long, [long, short])
  expect status_of([short, long], hour(30)) == held(long, [long])
  expect status_of([short, long], hour(100)) == :clear(long)
}

test "a later dose extends the wait if it leaves no gap" {
  first = hold("first", 0, 10)
  touching = hold("touching", 10, 10)
  apart = hold("apart", 21, 10)
  expect status_of([apart, touching, first], hour(5)) == held(touching, [first, touching])
  expect status_of([apart, touching, first], hour(20)) == :clear(touching)
}

test "a dose that hasn't been given yet holds nothing" {
  expect status_of([hold("later", 10, each(5, none))], hour(9)) == :clear(none)
}

test "an unknown period outlasts every known one" {
  unknown = hold("unknown", 5, none)
  known = hold("known", 0, 1000)
  expect status_of([unknown, known], hour(each(0, 6))) == held(unknown, [known, unknown])
  expect status_of([unknown, known], hour(2000)) == held(unknown, [unknown])
}

test "the reason for a tie doesn't depend on the order of entry" {
  a = hold("a", 0, 10)
  b = hold("b", 0, 10)
  expect status_of([a, b], hour(5)) == held(a, [a, b])
  expect status_of([b, a], hour(5)) == held(a, [a, b])
  expect status_of([b, a], hour(10)) == status_of([a, b], hour(10))
}

test "of holds that end together, the reason is the one that began first" {
  early = hold("z", 0, 10)
  late = hold("a", 4, 6)
  expect status_of([late, early], hour(5)) == held(early, [early, late])
  expect status_of([late, early], hour(10)) == :clear(early)
}

type Hour = Int where 0 <= it <= 12

test "agrees with a walk through the hours" (spans: List<(Hour, Hour?)>, now: Hour) {
  holds = List.filled_by(spans.size, i => hold("d{i}", spans[i].0, spans[i].1))

  // Every known hold is over by hour 24.
  var clear_at = Int(now), met = Set<Text>()
  while clear_at <= 25 {
    var is_covered = false
    for i, (start, period) in spans {
      if start <= clear_at < start + (period else 99) {
        met.add("d{i}")
        is_covered = true
      }
    }

    if not is_covered { break }
    clear_at += 1
  }

  match status_of(holds, hour(now)) {
    :clear(last) => {
      expect clear_at == now
      ends = spans.filter_map(((start, period)) => start + try period).filter(end => end <= now)
      expect last?.end() == ends.max().map(hour)
    }
    :held(held) => {
      expect clear_at > now
      expect held.until() == if clear_at > 25 { none } else { hour(clear_at) }
      expect held.holds.map(each => each.entry.key).sorted() == met.keys().sorted()
    }
  }
}
