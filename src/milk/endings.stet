// Works out when a dose's hold ends, and what sets that.

part of farm

// Whether the entry is this cow's birth or waiver, and later than a dose that was given then.
spec fn calves_after(entry: Entry, cow: Name, given: Moment) -> Bool {
  entry.event is :birth(named) | :waiver(named) and named == cow and given < entry.at
}

// Whether a dry-cow dose's second period is still running at that moment, or has yet to begin.
spec fn Farm.awaits_calving(self, cow: Name, given: Moment, period: Period, at: Moment) -> Bool {
  given <= at and every _, entry in @entries {
    if calves_after(entry, cow, given) { at.micros() - entry.at.micros() < period.micros() }
  }
}

// A dose withholds her milk for as long as any of its periods does.
spec fn Farm.dose_withholds(
  self,
  cow: Name,
  medicine: Name,
  vet: Period?,
  given: Time,
  at: Moment,
) -> Bool {
  opaque
  is_within(given, @periods.get(:dose(medicine)), at)
    or (@periods.get(:calving(medicine)) is some(second)
      and @awaits_calving(cow, given, second, at))
    or (vet is not none and is_within(given, vet, at))
}

// The id of her calving, for a dose that was given then: the first by time, and then by id.
spec fn Farm.calving_id(self, cow: Name, given: Moment) -> Name? {
  opaque

  claim if result is some(id) {
    @entries.get(id) is some(entry) and calves_after(entry, cow, given)
  }

  claim every other, entry in @entries {
    if calves_after(entry, cow, given) {
      result is some(id) and (@entries[id].at, id) <= (entry.at, other)
    }
  }

  @entries.keys()
    .filter(id => calves_after(@entries[id], cow, given))
    .min_by(id => (@entries[id].at, id))
}

// By its label, a dose ends at the later of two times, and a tie goes to the first period.
spec fn Farm.label_ending(self, cow: Name, medicine: Name, given: Time) -> Ending {
  first = @periods.get(:dose(medicine)) else return :period_unknown
  by_period = given + first
  second = @periods.get(:calving(medicine)) else return :at(by_period, :period)
  id = @calving_id(cow, given) else return :calving_awaited
  by_calving = @entries[id].at + second
  if by_period >= by_calving { return :at(by_period, :period) }
  :at(by_calving, if @entries[id].event is :waiver(_) { :waiver(id) } else { :birth(id) })
}

// The vet's period sets the end only if the label gives one, and that's earlier.
spec fn Farm.right_ending(self, cow: Name, medicine: Name, vet: Period?, given: Time) -> Ending {
  opaque

  claim every at: Moment {
    @dose_withholds(cow, medicine, vet, given, at)
      == (given <= at and not (result is :at(end, _) and end <= at))
  }

  by_label = @label_ending(cow, medicine, given)
  if by_label is :at(end, _) and vet is some(period) and given + period > end {
    :at(given + period, :vet)
  } else {
    by_label
  }
}

// An entry that ends the wait of the cow's earlier dry-cow doses.
data Calving { id: Name, cow: Name, at: Time, set_by: SetBy }

fn calving_of(id: Name, entry: Entry) -> Calving? {
  match entry.event {
    :birth(cow) => Calving { id, cow, at: entry.at, set_by: :birth(id) }
    :waiver(cow) => Calving { id, cow, at: entry.at, set_by: :waiver(id) }
    :dose(_, _, _) | :milking(_) | :collection => none
  }
}

// Each cow's calvings, so that a dose needn't search the whole journal for hers.
type Calvings = Map<Name, List<Calving>>

spec fn Farm.is_calving(self, calving: Calving) -> Bool {
  @entries.get(calving.id) is some(entry) and calving_of(calving.id, entry) == calving
}

spec fn Farm.is_index(self, calvings: Calvings) -> Bool {
  opaque
  every cow: Name {
    every calving: Calving {
      (calvings.get(cow) is some(hers) and hers.has(calving))
        == (@is_calving(calving) and calving.cow == cow)
    }
  }
}

fn Farm.calvings(self) -> Calvings {
  claim @is_index(result)

  all = @entries.filter_map(calving_of)
  prove every calving: Calving { all.has(calving) == @is_calving(calving) }
  all.group_by(calving => calving.cow)
}

fn first_calving(calvings: Calvings, cow: Name, given: Time) -> Calving? {
  claim if result is some(first) {
    calvings.get(cow) is some(hers) and hers.has(first) and given < first.at
  }

  claim if calvings.get(cow) is some(hers) {
    every other in hers {
      if given < other.at {
        result is some(first) and (first.at, first.id) <= (other.at, other.id)
      }
    }
  }

  hers = try calvings.get(cow)
  hers.filter(calving => given < calving.at).min_by(calving => (calving.at, calving.id))
}

// Searching her own calvings finds the one that a search of the whole journal would.
proof fn finds_her_calving(farm: Farm, calvings: Calvings, cow: Name, given: Time) {
  require farm.is_index(calvings)
  claim if first_calving(calvings, cow, given) is some(first) {
    farm.calving_id(cow, given) == first.id and farm.is_calving(first)
  } else {
    farm.calving_id(cow, given) is none
  }

  prove if farm.calving_id(cow, given) is some(id) {
    calving_of(id, farm.entries[id]) is some(calving)
      and farm.is_calving(calving)
      and calvings.get(cow) is some(hers)
      and hers.has(calving)
  }
}

fn Farm.dose_ending(
  self,
  cow: Name,
  medicine: Name,
  vet: Period?,
  given: Time,
  calvings: Calvings,
) -> Ending {
  proved require @is_index(calvings)
  claim result == @right_ending(cow, medicine, vet, given)

  proof finds_her_calving(self, calvings, cow, given)
  first = @periods.get(:dose(medicine)) else return :period_unknown
  var ending = ending_after(given, first)
  if @periods.get(:calving(medicine)) is some(second) {
    calving = first_calving(calvings, cow, given) else return :calving_awaited
    ending.extend_to(calving.at + second, calving.set_by)
  }

  if vet is some(period) { ending.extend_to(given + period, :vet) }
  ending
}

// Giving a dose a vet's period shortens no hold, and gives no end to one that had none.
pub proof fn vet_never_shortens(before: Farm, after: Farm, id: Name, vet: Period) {
  require changes_only(id, before, after)
  require before.entries.get(id) is some(was)
    and was.event is :dose(cow, medicine, none)
    and after.entries.get(id) == Entry { at: was.at, event: :dose(cow, medicine, vet) }

  claim every was: Hold {
    every now: Hold {
      if before.has_hold(was) and after.has_hold(now) and now.entry == was.entry {
        every at: Moment {
          if was.covers(at) { now.covers(at) }
        }
      }
    }
  }
}

// Recording or canceling a waiver changes no hold but those of her earlier dry-cow doses.
pub proof fn waiver_spares_other_holds(without: Farm, waived: Farm, id: Name, cow: Name, at: Time) {
  require changes_only(id, without, waived), not without.entries.has(id)
  require waived.entries.get(id) == Entry { at, event: :waiver(cow) }

  claim every hold: Hold {
    waived.has_hold(hold) == without.has_hold(hold)
      or (hold.cow == cow
        and hold.start < at
        and hold.cause is :dose(medicine)
        and waived.periods.has(:calving(medicine)))
  }
}
