// One farm with one tank. This file has what a farm is told, and its parts have what it answers.
//
// A Farm keeps only what it's been told, and works out every answer afresh. So a late entry, a
// correction or a new period counts everywhere at once, and no answer can be stale.

part clearance, cows, dry_cows, endings, holding, milking_index, slips, tracing

import ./earliest { Earliest, Place }
import ./entries { Entry, Event, Kind }
import ./holds { Cause, Ending, Hold, Period, PeriodKey, SetBy, Time, ending_after, is_within }
import ./names { Name }
import ./schedule { Schedule }
import ./status {
  Status, Withholding, begins_after, is_before, is_held, is_in_order, is_in_wait, is_over, prevails,
  status_of,
}
import ./tank { Breach, Collection, Trace, carries, follow, in_time_order }

pub type Farm {
  pub readonly periods: Map<PeriodKey, Period>,
  pub readonly entries: Map<Name, Entry>,  // By an id that the caller chooses.
}
  // Canceling is the only way to lose an entry of any kind.
  claim every pub method except [cancel] { keeps_entries(old self, self) }

// Whether every entry is still there, and of the same kind.
spec fn keeps_entries(before: Farm, after: Farm) -> Bool {
  every id, was in before.entries {
    after.entries.get(id) is some(now) and is_same_kind(was.event, now.event)
  }
}

spec fn is_same_kind(was: Event, now: Event) -> Bool {
  match was {
    :dose(_, _, _) => now is :dose(_, _, _)
    :birth(_) => now is :birth(_)
    :waiver(_) => now is :waiver(_)
    :milking(_) => now is :milking(_)
    :collection => now is :collection
  }
}

pub type Refusal =
  | id_in_use(Name)
  | no_such_entry(Name)
  | not_dose_or_birth(Name)
  | other_kind(id: Name, recorded: Kind, given: Kind)

Refusal is Shown {
  fn text(self) -> Text {
    match self {
      :id_in_use(id) => "there's already an entry {id}"
      :no_such_entry(id) => "there's no entry {id}"
      :not_dose_or_birth(id) => "entry {id} isn't a dose or a birth"
      :other_kind(id, recorded, given) =>
        "entry {id} is a {recorded.name}, so it can't be corrected to a {given.name}"
    }
  }
}

pub fn Farm.new() -> Farm { Farm { periods: Map(), entries: Map() } }

// Supplies or corrects a period for a medicine or for giving birth. It applies to earlier entries
// too. Pass none if a `dose` or `birth` period turns out not to be known, which holds the cow. But
// none for a `calving` period says that the medicine has none, so its doses wait for no calving.
pub fn Farm.set_period(edit self, key: PeriodKey, period: Period?) {
  claim @periods.get(key) == period
  claim every other: PeriodKey {
    other == key or @periods.get(other) == (old @periods).get(other)
  }

  claim identical(@entries, old @entries)

  if period is some(known) { @periods[key] = known } else { @periods.swap_remove(key) }
}

spec fn changes_only(id: Name, before: Farm, after: Farm) -> Bool {
  identical(after.periods, before.periods) and every other: Name {
    other == id or after.entries.get(other) == before.entries.get(other)
  }
}

// Adds an entry. Entries can come in any order.
pub fn Farm.record(edit self, id: Name, entry: Entry) fails Refusal {
  claim fails == (old @entries).has(id)
  claim if succeeds {
    @entries.get(id) == entry and changes_only(id, old self, self)
  }

  claim if fails { identical(self, old self) }

  if @entries.has(id) { fail :id_in_use(id) }
  @entries[id] = entry
}

// Replaces a mistaken entry, as if it had been right from the start. It has to keep its kind, or a
// slip in the id could erase a collection. To change a kind, cancel the entry and record it again.
pub fn Farm.correct(edit self, id: Name, entry: Entry) fails Refusal {
  claim succeeds == ((old @entries).get(id) is some(was) and is_same_kind(was.event, entry.event))
  claim if succeeds {
    @entries.get(id) == entry and changes_only(id, old self, self)
  }

  claim if fails { identical(self, old self) }

  recorded = (@entries.get(id) else fail :no_such_entry(id)).event.kind()
  given = entry.event.kind()
  if given != recorded { fail :other_kind(id, recorded, given) }
  @entries[id] = entry
}

// Removes an entry for something that never happened.
pub fn Farm.cancel(edit self, id: Name) fails Refusal {
  claim succeeds == (old @entries).has(id)
  claim if succeeds { not @entries.has(id) and changes_only(id, old self, self) }
  claim if fails { identical(self, old self) }

  if @entries.swap_remove(id) is none { fail :no_such_entry(id) }
}
