// Works out from one cow's holds whether she's clear, when she will be, and why.

import ./holds { Hold, Time }
import ./schedule { Schedule, ScheduledMilking }

pub type Status =
  | clear(last: Hold?)  // The hold that ended last, if any has.
  | held(Withholding)

pub data Withholding {
  // The cow is clear when this hold ends. If it has no end, its `ending` says why.
  deciding: Hold,
  // Every hold that applies between now and then, in order of their starts.
  holds: List<Hold>,
  // Her holds that begin after then, in the same order. One may keep her out of the next milking.
  later: List<Hold>,
}

// Returns the first moment at which the cow is clear, or none if her wait has no end.
pub fn Withholding.until(self) -> Moment? { @deciding.end() }

// Returns the milking at which the cow goes back in, which is the first at which she's clear.
// Returns none if a hold with no end leaves no such milking.
pub fn Withholding.back_in(self, schedule: Schedule) -> ScheduledMilking? {
  claim if result is some(milking) {
    schedule.has_milking(milking) and @until() is some(end) and end <= milking.at
  }

  claim if result is some(milking) and is_in_order(@later) { not is_held(@later, milking.at) }
  claim every other: Moment {
    if not is_before(other, @until())
        and schedule.is_milking_time(other)
        and not is_held(@later, other) {
      result is some(milking) and milking.at <= other
    }
  }

  var milking = try schedule.first_from(try @until())
  for done, hold in @later {
    // One pass is enough, since the milking only moves past holds that have already begun.
    invariant if is_in_order(@later) { not is_held(@later[..done], milking.at) }
    invariant every other: Moment {
      if not is_before(other, @until())
          and schedule.is_milking_time(other)
          and not is_held(@later, other) {
        milking.at <= other
      }
    }

    if hold.covers(milking.at) { milking = try schedule.first_from(try hold.end()) }
  }

  milking
}

pub spec fn is_held(holds: [Hold], at: Moment) -> Bool {
  any hold in holds { hold.covers(at) }
}

// Whether `at` comes before an end that may never come.
pub spec fn is_before(at: Moment, end: Moment?) -> Bool {
  if end is some(known) { at < known } else { true }
}

// Whether the hold covers some moment from `at` until just before `end`.
pub spec fn is_in_wait(hold: Hold, at: Moment, end: Moment?) -> Bool {
  any moment: Moment {
    at <= moment and is_before(moment, end) and hold.covers(moment)
  }
}

// Whether the reason is rightly given in place of the other hold. It ends later, as one with no
// end does, or else they end together and it began first, and then has the first id.
pub spec fn prevails(reason: Hold, other: Hold) -> Bool {
  if reason.end() == other.end() {
    is_no_later(reason, other)
  } else {
    other.end() is some(end) and is_before(end, reason.end())
  }
}

pub spec fn begins_after(hold: Hold, end: Moment?) -> Bool {
  end is some(known) and known < hold.start
}

pub spec fn is_over(hold: Hold, at: Moment) -> Bool { hold.end() is some(end) and end <= at }

pub spec fn Withholding.is_decided_by_last(self) -> Bool {
  @holds.has(@deciding) and every hold in @holds { prevails(@deciding, hold) }
}

pub spec fn is_in_order(holds: [Hold]) -> Bool {
  every i in 0..holds.size {
    every j in 0..i { is_no_later(holds[j], holds[i]) }
  }
}

spec fn is_no_later(hold: Hold, other: Hold) -> Bool {
  (hold.start, hold.entry) <= (other.start, other.entry)
}

// Whether `last` is the one that ended last of the holds that are over, or none if none is.
pub spec fn is_last_over(last: Hold?, holds: [Hold], at: Moment) -> Bool {
  (if last is some(hold) { holds.has(hold) and is_over(hold, at) }) and every other in holds {
    if is_over(other, at) { last is some(hold) and prevails(hold, other) }
  }
}

pub fn status_of(holds: [Hold], at: Time) -> Status {
  claim (result is :held(_)) == is_held(holds, at)
  claim if result is :held(held) {
    holds.has(held.deciding)
      and (if held.until() is some(end) { at < end and not is_held(holds, end) })
      and every later: Moment {
        if at <= later and is_before(later, held.until()) { is_held(holds, later) }
      }
  }

  claim if result is :held(held) {
    held.is_decided_by_last() and every hold: Hold {
      held.holds.has(hold) == (holds.has(hold) and is_in_wait(hold, at, held.until()))
    }
  }

  claim if result is :held(held) { is_in_order(held.holds) }
  claim if result is :held(held) {
    is_in_order(held.later) and every hold: Hold {
      held.later.has(hold) == (holds.has(hold) and begins_after(hold, held.until()))
    }
  }

  claim if result is :clear(last) { is_last_over(last, holds, at) }

  // The id breaks ties, so that the reason doesn't depend on the order of entry.
  ordered = holds.sorted_by(hold => (hold.start, hold.entry))
  deciding = deciding_hold(ordered, at) else return :clear(last_ended(ordered, at))
  :held(Withholding {
    deciding,
    holds: ordered.filter(hold => applies(hold, at, deciding.end())),
    later: ordered.filter(hold => deciding.end() is some(end) and end < hold.start),
  })
}

// Follows the holds that overlap or touch from `at` on, and returns the one that ends last. That
// includes any that start after `at`, since she isn't clear at a time that a later dose covers.
fn deciding_hold(ordered: [Hold], at: Moment) -> Hold? {
  proved require is_in_order(ordered)

  claim (result is not none) == is_held(ordered, at)
  claim if result is some(deciding) {
    ordered.has(deciding)
      and (if deciding.end() is some(end) { at < end and not is_held(ordered, end) })
      and every later: Moment {
        if at <= later and is_before(later, deciding.end()) { is_held(ordered, later) }
      }
  }

  claim if result is some(deciding) {
    is_in_wait(deciding, at, deciding.end()) and every hold in ordered {
      if hold.end() == deciding.end() { is_no_later(deciding, hold) }
    }
  }

  var deciding: Hold? = none, until = at
  for done, hold in ordered {
    invariant not is_held(ordered[..done], until)
    invariant every later: Moment {
      if at <= later < until { is_held(ordered, later) }
    }

    invariant if deciding is some(last) {
      ordered.has(last) and last.end() == until and at < until
    } else {
      until == at
    }

    // A hold that ends with the deciding one doesn't cover `until`, so the first of them is kept.
    invariant if deciding is some(last) {
      is_in_wait(last, at, until) and every other in ordered {
        if other.end() == until { is_no_later(last, other) }
      }
    }

    if hold.covers(until) {
      until = hold.end() else return hold
      deciding = hold
    }
  }

  deciding
}

// Whether the hold covers any moment from `from` until just before `until`.
fn applies(hold: Hold, from: Moment, until: Moment?) -> Bool {
  claim result == is_in_wait(hold, from, until)

  first = max(from, hold.start)
  hold.covers(first) and if until is some(end) { first < end } else { true }
}

fn last_ended(holds: [Hold], at: Moment) -> Hold? {
  proved require is_in_order(holds)
  claim is_last_over(result, holds, at)

  holds.filter(hold => hold.end() is some(end) and end <= at).max_by(hold => hold.end() else at)
}
