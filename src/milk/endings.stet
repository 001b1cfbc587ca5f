// Works out when a dose's hold ends, and what sets that: the medicine's periods, or else a vet's.

part of farm

// A dose withholds her milk for as long as any of its periods does.
spec fn Farm.dose_withholds(
  self,
  cow: Name,
  medicine: Name,
  vet: Period?,
  given: Time,
  at: Moment,
) -> Bool {
  opaque
  is_within(given, @periods.get(:dose(medicine)), at)
    or (@periods.get(:calving(medicine)) is some(second)
      and @awaits_calving(cow, given, second, at))
    or (vet is not none and is_within(given, vet, at))
}

// How a dose ends by its medicine's own periods.
spec fn Farm.label_ending(self, cow: Name, medicine: Name, given: Time) -> Ending {
  first = @periods.get(:dose(medicine)) else return :period_unknown
  second = @periods.get(:calving(medicine)) else return :at(given + first, :period)
  @right_dry_cow_ending(cow, given, first, second)
}

// The vet's period sets the end only if the label gives one, and that's earlier.
spec fn Farm.right_ending(self, cow: Name, medicine: Name, vet: Period?, given: Time) -> Ending {
  opaque

  claim every at: Moment {
    @dose_withholds(cow, medicine, vet, given, at)
      == (given <= at and not (result is :at(end, _) and end <= at))
  }

  by_label = @label_ending(cow, medicine, given)
  if by_label is :at(end, _) and vet is some(period) and given + period > end {
    :at(given + period, :vet)
  } else {
    by_label
  }
}

fn Farm.dose_ending(
  self,
  cow: Name,
  medicine: Name,
  vet: Period?,
  given: Time,
  calvings: Calvings,
) -> Ending {
  proved require @is_index(calvings)
  claim result == @right_ending(cow, medicine, vet, given)

  proof finds_her_calving(self, calvings, cow, given)
  first = @periods.get(:dose(medicine)) else return :period_unknown
  var ending = if @periods.get(:calving(medicine)) is some(second) {
    dry_cow_ending(calvings, cow, given, first, second)
  } else {
    ending_after(given, first)
  }

  if vet is some(period) { ending.extend_to(given + period, :vet) }
  ending
}

// Giving a dose a vet's period shortens no hold, and gives no end to one that had none.
pub proof fn vet_never_shortens(before: Farm, after: Farm, id: Name, vet: Period) {
  require changes_only(id, before, after)
  require before.entries.get(id) is some(was)
    and was.event is :dose(cow, medicine, none)
    and after.entries.get(id) == Entry { at: was.at, event: :dose(cow, medicine, vet) }

  claim every was: Hold {
    every now: Hold {
      if before.has_hold(was) and after.has_hold(now) and now.entry == was.entry {
        every at: Moment {
          if was.covers(at) { now.covers(at) }
        }
      }
    }
  }
}
