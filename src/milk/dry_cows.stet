// The dry-cow rule. A dose of a medicine that has a second period holds until that long after the
// cow's calving, which is her first birth or waiver that's later than the dose.

part of farm

// Whether the entry is this cow's birth or waiver, and later than a dose that was given then.
spec fn calves_after(entry: Entry, cow: Name, given: Moment) -> Bool {
  entry.event is :birth(named) | :waiver(named) and named == cow and given < entry.at
}

// Whether a dry-cow dose's second period is still running at that moment, or has yet to begin.
spec fn Farm.awaits_calving(self, cow: Name, given: Moment, period: Period, at: Moment) -> Bool {
  given <= at and every _, entry in @entries {
    if calves_after(entry, cow, given) { at.micros() - entry.at.micros() < period.micros() }
  }
}

// The id of her calving, for a dose that was given then: the first by time, and then by id.
spec fn Farm.calving_id(self, cow: Name, given: Moment) -> Name? {
  opaque

  claim if result is some(id) {
    @entries.get(id) is some(entry) and calves_after(entry, cow, given)
  }

  claim every other, entry in @entries {
    if calves_after(entry, cow, given) {
      result is some(id) and (@entries[id].at, id) <= (entry.at, other)
    }
  }

  @entries.keys()
    .filter(id => calves_after(@entries[id], cow, given))
    .min_by(id => (@entries[id].at, id))
}

// A dry-cow dose ends at the later of two times, and a tie goes to the first period.
spec fn Farm.right_dry_cow_ending(
  self,
  cow: Name,
  given: Time,
  first: Period,
  second: Period,
) -> Ending {
  id = @calving_id(cow, given) else return :calving_awaited
  by_period = given + first
  by_calving = @entries[id].at + second
  if by_period >= by_calving { return :at(by_period, :period) }
  :at(by_calving, if @entries[id].event is :waiver(_) { :waiver(id) } else { :birth(id) })
}

// An entry that ends the wait of the cow's earlier dry-cow doses.
data Calving { id: Name, cow: Name, at: Time, set_by: SetBy }

fn calving_of(id: Name, entry: Entry) -> Calving? {
  match entry.event {
    :birth(cow) => Calving { id, cow, at: entry.at, set_by: :birth(id) }
    :waiver(cow) => Calving { id, cow, at: entry.at, set_by: :waiver(id) }
    :dose(_, _, _) | :milking(_) | :collection => none
  }
}

// Each cow's calvings, so that a dose needn't search the whole journal for hers.
type Calvings = Map<Name, List<Calving>>

spec fn Farm.is_calving(self, calving: Calving) -> Bool {
  @entries.get(calving.id) is some(entry) and calving_of(calving.id, entry) == calving
}

spec fn Farm.is_index(self, calvings: Calvings) -> Bool {
  opaque
  every cow: Name {
    every calving: Calving {
      (calvings.get(cow) is some(hers) and hers.has(calving))
        == (@is_calving(calving) and calving.cow == cow)
    }
  }
}

fn Farm.calvings(self) -> Calvings {
  claim @is_index(result)

  all = @entries.filter_map(calving_of)
  prove every calving: Calving { all.has(calving) == @is_calving(calving) }
  all.group_by(calving => calving.cow)
}

fn first_calving(calvings: Calvings, cow: Name, given: Time) -> Calving? {
  claim if result is some(first) {
    calvings.get(cow) is some(hers) and hers.has(first) and given < first.at
  }

  claim if calvings.get(cow) is some(hers) {
    every other in hers {
      if given < other.at {
        result is some(first) and (first.at, first.id) <= (other.at, other.id)
      }
    }
  }

  hers = try calvings.get(cow)
  hers.filter(calving => given < calving.at).min_by(calving => (calving.at, calving.id))
}

// Searching her own calvings finds the one that a search of the whole journal would.
proof fn finds_her_calving(farm: Farm, calvings: Calvings, cow: Name, given: Time) {
  require farm.is_index(calvings)
  claim if first_calving(calvings, cow, given) is some(first) {
    farm.calving_id(cow, given) == first.id and farm.is_calving(first)
  } else {
    farm.calving_id(cow, given) is none
  }

  prove if farm.calving_id(cow, given) is some(id) {
    calving_of(id, farm.entries[id]) is some(calving)
      and farm.is_calving(calving)
      and calvings.get(cow) is some(hers)
      and hers.has(calving)
  }
}

fn dry_cow_ending(
  calvings: Calvings,
  cow: Name,
  given: Time,
  first: Period,
  second: Period,
) -> Ending {
  calving = first_calving(calvings, cow, given) else return :calving_awaited
  var ending = ending_after(given, first)
  ending.extend_to(calving.at + second, calving.set_by)
  ending
}

// Whether a later birth or waiver of hers is entered, and both of the dry-cow dose's periods have
// passed by then. This is in the farmer's words, and shares nothing with `withholds`.
spec fn Farm.has_run_its_course(
  self,
  cow: Name,
  medicine: Name,
  given: Moment,
  at: Moment,
) -> Bool {
  @periods.get(:dose(medicine)) is some(first)
    and @periods.get(:calving(medicine)) is some(second)
    and given.micros() + first.micros() <= at.micros()
    and any _, later in @entries {
      (later.event == :birth(cow) or later.event == :waiver(cow))
        and given < later.at
        and later.at.micros() + second.micros() <= at.micros()
    }
}

// Whether the status never calls her clear, now or later, before a dry-cow dose has run its course.
spec fn Farm.waits_out_dry_cow_doses(self, status: Status, cow: Name, at: Moment) -> Bool {
  every _, entry in @entries {
    if entry.event is :dose(dosed, medicine, _)
        and dosed == cow
        and entry.at <= at
        and @periods.has(:calving(medicine)) {
      match status {
        :clear(_) => @has_run_its_course(cow, medicine, entry.at, at)
        :held(held) => if held.until() is some(end) {
          @has_run_its_course(cow, medicine, entry.at, end)
        }
      }
    }
  }
}

// A truck that took a cow's milk before her dry-cow dose had run its course is named.
pub proof fn dry_cow_milk_is_traced(farm: Farm, source: Name, milking: Name, truck: Name) {
  require farm.entries.has(source), farm.entries.has(milking), farm.entries.has(truck)

  spec dose = farm.entries[source]
  spec milked = farm.entries[milking]
  claim if dose.event is :dose(cow, medicine, _)
      and farm.periods.has(:calving(medicine))
      and milked.event is :milking(cows)
      and cows.has(cow)
      and dose.at <= milked.at
      and not farm.has_run_its_course(cow, medicine, dose.at, milked.at)
      and farm.takes(farm.entries[truck], milked.at) {
    farm.trace().names(truck)
  }
}

// Recording or canceling a waiver changes no hold but those of her earlier dry-cow doses.
pub proof fn waiver_spares_other_holds(without: Farm, waived: Farm, id: Name, cow: Name, at: Time) {
  require changes_only(id, without, waived), not without.entries.has(id)
  require waived.entries.get(id) == Entry { at, event: :waiver(cow) }

  claim every hold: Hold {
    waived.has_hold(hold) == without.has_hold(hold)
      or (hold.cow == cow
        and hold.start < at
        and hold.cause is :dose(medicine)
        and waived.periods.has(:calving(medicine)))
  }
}
