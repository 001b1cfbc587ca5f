// Works out when a dose's hold ends, and what sets that.

part of farm

// Whether the entry is this cow's birth or waiver, and later than a dose that was given then.
spec fn calves_after(entry: Entry, cow: Name, given: Moment) -> Bool {
  entry.event is :birth(named) | :waiver(named) and named == cow and given < entry.at
}

// Whether a dry-cow dose's second period is still running at that moment, or has yet to begin.
spec fn Farm.awaits_calving(self, cow: Name, given: Moment, period: Period, at: Moment) -> Bool {
  given <= at and every _, entry in @entries {
    if calves_after(entry, cow, given) { at.micros() - entry.at.micros() < period.micros() }
  }
}

// The id of her calving, for a dose that was given then: the first by time, and then by id.
spec fn Farm.calving_id(self, cow: Name, given: Moment) -> Name? {
  @entries.keys()
    .filter(id => calves_after(@entries[id], cow, given))
    .min_by(id => (@entries[id].at, id))
}

// By its label, a dose ends at the later of two times, and a tie goes to the first period.
spec fn Farm.label_ending(self, cow: Name, medicine: Name, given: Time) -> Ending {
  first = @periods.get(:dose(medicine)) else return :period_unknown
  by_period = given + first
  second = @periods.get(:calving(medicine)) else return :at(by_period, :period)
  id = @calving_id(cow, given) else return :calving_awaited
  by_calving = @entries[id].at + second
  if by_period >= by_calving { return :at(by_period, :period) }
  :at(by_calving, if @entries[id].event is :waiver(_) { :waiver(id) } else { :birth(id) })
}

// The vet's period sets the end only if the label gives one, and that's earlier.
spec fn Farm.right_ending(self, cow: Name, medicine: Name, vet: Period?, given: Time) -> Ending {
  by_label = @label_ending(cow, medicine, given)
  if by_label is :at(end, _) and vet is some(period) and given + period > end {
    :at(given + period, :vet)
  } else {
    by_label
  }
}

// An entry that ends the wait of the cow's earlier dry-cow doses.
data Calving { id: Name, cow: Name, at: Time, set_by: SetBy }

fn calving_of(id: Name, entry: Entry) -> Calving? {
  match entry.event {
    :birth(cow) => Calving { id, cow, at: entry.at, set_by: :birth(id) }
    :waiver(cow) => Calving { id, cow, at: entry.at, set_by: :waiver(id) }
    :dose(_, _, _) | :milking(_) | :collection => none
  }
}

// Each cow's calvings, so that a dose needn't search the whole journal for hers.
type Calvings = Map<Name, List<Calving>>

fn Farm.calvings(self) -> Calvings {
  @entries.filter_map(calving_of).group_by(calving => calving.cow)
}

fn first_calving(calvings: Calvings, cow: Name, given: Time) -> Calving? {
  hers = try calvings.get(cow)
  hers.filter(calving => given < calving.at).min_by(calving => (calving.at, calving.id))
}

fn Farm.dose_ending(
  self,
  cow: Name,
  medicine: Name,
  vet: Period?,
  given: Time,
  calvings: Calvings,
) -> Ending {
  first = @periods.get(:dose(medicine)) else return :period_unknown
  var ending = ending_after(given, first)
  if @periods.get(:calving(medicine)) is some(second) {
    calving = first_calving(calvings, cow, given) else return :calving_awaited
    ending.extend_to(calving.at + second, calving.set_by)
  }

  if vet is some(period) { ending.extend_to(given + period, :vet) }
  ending
}
