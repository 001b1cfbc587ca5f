// Answers whether a cow of this farm is clear. status.stet works that out from her holds, and the
// claims here tie it to the farm's entries.

part of farm

// Whether the status is right: she's held just when some entry withholds her milk, and then until
// the first moment at which none does.
pub spec fn Farm.is_status(self, status: Status, cow: Name, at: Moment) -> Bool {
  match status {
    :clear(_) => not @is_withheld(cow, at)
    :held(held) => @is_withheld(cow, at)
      and (if held.until() is some(end) { at < end and not @is_withheld(cow, end) })
      and every later: Moment {
        if at <= later and is_before(later, held.until()) { @is_withheld(cow, later) }
      }
  }
}

// Whether the reasons given are right. A held cow's are all of her own holds that cover some of her
// wait, and no others. A clear cow's is the last of her own to have ended, if any has.
pub spec fn Farm.explains(self, status: Status, cow: Name, at: Moment) -> Bool {
  match status {
    :clear(last) => (if last is some(hold) {
      @has_hold(hold) and hold.cow == cow and is_over(hold, at)
    })
      and every other: Hold {
        if @has_hold(other) and other.cow == cow and is_over(other, at) {
          last is some(hold) and prevails(hold, other)
        }
      }
    :held(held) => held.is_decided_by_last() and is_in_order(held.holds) and every hold: Hold {
      held.holds.has(hold)
        == (@has_hold(hold) and hold.cow == cow and is_in_wait(hold, at, held.until()))
    }
  }
}

// Whether a held cow's later holds are all of her own that begin after her wait, and no others.
pub spec fn Farm.lists_later_holds(self, status: Status, cow: Name) -> Bool {
  if status is :held(held) {
    is_in_order(held.later) and every hold: Hold {
      held.later.has(hold)
        == (@has_hold(hold) and hold.cow == cow and begins_after(hold, held.until()))
    }
  }
}

// Says whether the cow's milk may enter the tank at that time, and if not, when it may and why.
pub fn Farm.status(self, cow: Name, at: Time) -> Status {
  claim @is_status(result, cow, at)
  claim @explains(result, cow, at)
  claim @lists_later_holds(result, cow)
  claim @waits_out_dry_cow_doses(result, cow, at)

  // A cow who was given a medicine with no known period is never cleared, or promised a time.
  claim every _, entry in @entries {
    if entry.event is :dose(dosed, medicine, _)
        and dosed == cow
        and entry.at <= at
        and not @periods.has(:dose(medicine)) {
      result is :held(held) and held.until() is none
    }
  }

  hers = @holds().filter(hold => hold.cow == cow)
  proof holds_match_entries(self, cow, hers)
  status_of(hers, at)
}

// Returns the status of every cow that an entry names, in order of their names. For a large herd,
// this is much quicker than asking about each.
pub fn Farm.herd_status(self, at: Time) -> List<(Name, Status)> {
  claim every pair in result { @is_status(pair.1, pair.0, at) }
  claim every pair in result { @explains(pair.1, pair.0, at) }
  claim every pair in result { @lists_later_holds(pair.1, pair.0) }
  claim every cow: Name { result.any(pair => pair.0 == cow) == @names_cow(cow) }
  claim every i in 1..result.size { result[i - 1].0 < result[i].0 }

  // A held cow never drops out of the list.
  claim every cow: Name {
    if @is_withheld(cow, at) { result.any(pair => pair.0 == cow and pair.1 is :held(_)) }
  }

  holds = @holds()
  by_cow = holds.group_by(hold => hold.cow)
  var herd = List<(Name, Status)>()
  cows = @cows().keys().sorted()
  for done, cow in cows {
    invariant herd.size == done and every i in 0..done { herd[i].0 == cows[i] }
    invariant every pair in herd { @is_status(pair.1, pair.0, at) }
    invariant every pair in herd { @explains(pair.1, pair.0, at) }
    invariant every pair in herd { @lists_later_holds(pair.1, pair.0) }

    hers = by_cow.get(cow) else []
    prove every hold in hers { holds.has(hold) and hold.cow == cow }
    prove every hold in holds {
      if hold.cow == cow { hers.has(hold) }
    }

    proof holds_match_entries(self, cow, hers)
    herd.push((cow, status_of(hers, at)))
  }

  herd
}

// What `back_in` gives for a held cow. It requires only what `status` and `herd_status` both claim.
pub proof fn goes_back_in_when_clear(
  farm: Farm,
  cow: Name,
  at: Time,
  held: Withholding,
  schedule: Schedule,
) {
  require farm.is_status(:held(held), cow, at), farm.lists_later_holds(:held(held), cow)

  // It's at one of the milking times, and never earlier than the end of her wait.
  claim if held.back_in(schedule) is some(milking) {
    schedule.has_milking(milking) and held.until() is some(end) and end <= milking.at
  }

  // She's never sent back in while a dose or a birth holds her milk.
  claim if held.back_in(schedule) is some(milking) { not farm.is_withheld(cow, milking.at) }

  // Nor is she kept out of any milking at which she's clear.
  claim every other: Moment {
    if at <= other and schedule.is_milking_time(other) and not farm.is_withheld(cow, other) {
      held.back_in(schedule) is some(milking) and milking.at <= other
    }
  }

  entries_have_holds(farm)
}
