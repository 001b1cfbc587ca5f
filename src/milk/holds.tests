import time
import ./samples { hold, hour }

test "a hold covers its start, but not its end" {
  dose = hold("d1", 10, 96)
  expect dose.end() == hour(106)
  expect not dose.covers(hour(10) - 1us)
  expect dose.covers(hour(10))
  expect dose.covers(hour(106) - 1us)
  expect not dose.covers(hour(106))
}

test "a period of zero holds nothing" { expect not hold("d1", 10, 0).covers(hour(each(9, 10, 11))) }

test "a hold with no known period has a start, but no end" {
  dose = hold("d1", 10, none)
  expect dose.end() is none
  expect not dose.covers(hour(9))
  expect dose.covers(hour(each(10, 1_000_000)))
}

test "the longest period from the latest time isn't cut short" {
  start = time.parse("9999-12-31T23:59:59.999999Z") else panic("that's a time")
  period = 24h * 3_652_425
  :at(end, _) = ending_after(start, period) else panic("it has a period")
  expect end - start == period
}
