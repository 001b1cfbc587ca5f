// Works out from one cow's holds whether she's clear, when she will be, and why.

import ./holds { Hold, Time }

pub type Status =
  | clear(last: Hold?)  // The hold that ended last, if any has.
  | held(Withholding)

pub data Withholding {
  // The cow is clear when this hold ends. If it has no end, she's held until its period is known.
  deciding: Hold,
  // Every hold that applies between now and then, in order of their starts.
  holds: List<Hold>,
}

// Returns the first moment at which the cow is clear, or none if that depends on an unknown period.
pub fn Withholding.until(self) -> Moment? { @deciding.end() }

pub spec fn is_held(holds: [Hold], at: Moment) -> Bool {
  any hold in holds { hold.covers(at) }
}

// Whether `at` comes before an end that may never come.
pub spec fn is_before(at: Moment, end: Moment?) -> Bool {
  if end is some(known) { at < known } else { true }
}

pub fn status_of(holds: [Hold], at: Time) -> Status {
  claim (result is :held(_)) == is_held(holds, at)
  claim if result is :held(held) {
    holds.has(held.deciding)
      and (if held.until() is some(end) { at < end and not is_held(holds, end) })
      and every later: Moment {
        if at <= later and is_before(later, held.until()) { is_held(holds, later) }
      }
  }

  // The id breaks ties, so that the reason doesn't depend on the order of entry.
  ordered = holds.sorted_by(hold => (hold.start, hold.entry))
  deciding = deciding_hold(ordered, at) else return :clear(last_ended(ordered, at))
  :held(Withholding { deciding, holds: ordered.filter(hold => applies(hold, at, deciding.end())) })
}

// Follows the holds that overlap or touch from `at` on, and returns the one that ends last. That
// includes any that start after `at`, since she isn't clear at a time that a later dose covers.
fn deciding_hold(ordered: [Hold], at: Moment) -> Hold? {
  proved require every i in 0..ordered.size {
    every j in 0..i { ordered[j].start <= ordered[i].start }
  }

  claim (result is not none) == is_held(ordered, at)
  claim if result is some(deciding) {
    ordered.has(deciding)
      and (if deciding.end() is some(end) { at < end and not is_held(ordered, end) })
      and every later: Moment {
        if at <= later and is_before(later, deciding.end()) { is_held(ordered, later) }
      }
  }

  var deciding: Hold? = none, until = at
  for done, hold in ordered {
    invariant not is_held(ordered[..done], until)
    invariant every later: Moment {
      if at <= later < until { is_held(ordered, later) }
    }

    invariant if deciding is some(last) {
      ordered.has(last) and last.end() == until and at < until
    } else {
      until == at
    }

    if hold.covers(until) {
      until = hold.end() else return hold
      deciding = hold
    }
  }

  deciding
}

// Whether the hold covers any moment from `from` until just before `until`.
fn applies(hold: Hold, from: Moment, until: Moment?) -> Bool {
  first = max(from, hold.start)
  hold.covers(first) and if until is some(end) { first < end } else { true }
}

fn last_ended(holds: [Hold], at: Moment) -> Hold? {
  holds.filter(hold => hold.end() is some(end) and end <= at).max_by(hold => hold.end() else at)
}
